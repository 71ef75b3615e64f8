import ./cocoon { Shape }
import ./thread { Stretch, length }
import ./ticks { ticks_per_second }

fn pass(edit farm: Farm, seconds: Int) {
  for _ in 0..seconds * ticks_per_second { farm.tick() }
}

// Raises these families until each is ready to spin, with the frame as it is.
fn raise(edit farm: Farm, families: [Family], dye: Dye = :plain) {
  for family in families { farm.hatch(family) }
  while families.any(family => farm.worm(family).eaten < lifetime_leaves) {
    if farm.hungriest() is some(family) and farm.tree.first_leaf() is some(stalk) {
      farm.feed(family, stalk, dye)
    }

    farm.tick()
  }
}

test "a leaf that's refused stays on the tree" {
  var farm = Farm()
  expect farm.feed(:pip, 0, :rain) fails Refusal.still_an_egg
  farm.hatch(:pip)
  farm.feed(:pip, 0, :rain)
  expect farm.feed(:pip, 0, :rain) fails Refusal.bare_stalk
  for stalk in 1..15 { farm.feed(:pip, stalk, :rain) }
  expect farm.feed(:pip, 15, :rain) fails Refusal.has_enough
  expect farm.tree.leaf_count() == 9 and farm.hungriest() is none
}

test "the hungriest has the fewest leaves, and has waited longest" {
  var farm = Farm()
  farm.hatch(:tansy)
  pass(edit farm, 1)
  farm.hatch(:pip)
  expect farm.hungriest() == Family.tansy
  farm.feed(:tansy, 0, :plain)
  expect farm.hungriest() == Family.pip
}

test "a caterpillar takes the nearest corner, and not the first that was built" {
  var farm = Farm()
  for _ in 0..3 { farm.add_kit(:cross) }
  raise(edit farm, [Family.bao])
  farm.tick()
  expect farm.worm(:bao).cocoon?.corner.at == Point { x: 826, y: 288 }
}

test "three want a star in the same tick: two tangle, and the third waits for an unwinding" {
  var farm = Farm()
  raise(edit farm, [Family.miso, Family.pip, Family.juno])
  farm.add_kit(:star)
  pass(edit farm, 90)
  expect farm.cocoons.map(cocoon => cocoon.shape) == [Shape.double, Shape.double]
  expect farm.worm(:juno).stage == :seeking
  farm.unwind(Name { family: :miso }, 210)
  farm.tick()
  expect farm.worm(:juno).cocoon?.shape == Shape.round
  pass(edit farm, 15)
  expect farm.worm(:juno).cocoon?.shape == Shape.double
}

test "two tangle at the later one's first eight, even if that one chose the corner first" {
  var farm = Farm()
  raise(edit farm, [Family.pip, Family.juno])
  farm.add_kit(:star)
  while farm.worm(:pip).stage != :spinning { farm.tick() }
  expect farm.worm(:juno).cocoon is some(cocoon)
    and cocoon.corner.cocoons == 1
    and cocoon.eights.size > 0
  expect farm.hanging().map(cocoon => cocoon.shape) == [Shape.round, Shape.round]
  farm.tick()
  expect farm.hanging().map(cocoon => cocoon.shape) == [Shape.double, Shape.double]
}

test "two want the same cross in the same tick, and the second goes on to the next nearest" {
  var farm = Farm()
  raise(edit farm, [Family.miso, Family.pip])
  for _ in 0..3 { farm.add_kit(:cross) }
  farm.tick()
  expect farm.worm(:miso).cocoon?.corner.at == Point { x: 474, y: 288 }
  expect farm.worm(:pip).cocoon?.corner.at == Point { x: 826, y: 288 }
}

test "a latecomer tangles with a finished cocoon, and with no other" {
  var farm = Farm()
  farm.add_kit(:star)
  farm.add_kit(:cross)
  for family in [Family.miso, Family.juno, Family.bao] {
    raise(edit farm, [family])
    pass(edit farm, 60)
  }

  expect farm.cocoons.map(cocoon => cocoon.shape) == [Shape.round, Shape.double, Shape.double]
}

test "a cocoon can't be unwound until the moth has left, and then gives one skein" {
  var farm = Farm()
  pip = Name { family: :pip }
  farm.add_kit(:cross)
  raise(edit farm, [Family.pip], dye: :jade)
  pass(edit farm, 20)
  farm.unwind(pip, 210)
  expect farm.worm(:pip).stage == :spinning and farm.skeins.is_empty()
  pass(edit farm, 40)
  farm.unwind(pip, 209)
  expect farm.skeins.is_empty()
  for _ in 0..2 { farm.unwind(pip, 1) }

  // Pip's 210 eights are 52 rounds of 3, 4, 3 and 2 meters, and then a 3 and a 4.
  expect farm.skeins.map(skein => skein.stripes) == [[Stretch { dye: :jade, meters: 631 }]]
  expect farm.cocoons.is_empty() and farm.corners().all(corner => corner.has_enough_anchors())
}

test "two cocoons that are unwound by turns each keep their place" {
  var farm = Farm()
  (miso, pip) = (Name { family: :miso }, Name { family: :pip })
  farm.add_kit(:star)
  raise(edit farm, [Family.miso, Family.pip])
  pass(edit farm, 90)
  for (spinner, count) in [(miso, 30), (pip, 7), (miso, 0), (miso, 12), (pip.child(), 50)] {
    farm.unwind(spinner, count)
  }

  expect farm.cocoon_of(miso)?.unwound == 42 and farm.cocoon_of(pip)?.unwound == 7
  farm.unwind(miso, 168)
  expect farm.cocoon_of(miso) is none and farm.skein_of(miso)?.shape == Shape.double
  expect farm.cocoon_of(pip)?.unwound == 7 and farm.skein_of(pip) is none
}

type Move = kit(Kit) | twig(u8, u8, u8, u8) | take_down(u8) | clear | unwind(Family, u8) | wait(u8)

fn make_move(edit farm: Farm, move: Move) {
  match move {
    :kit(kit) => farm.add_kit(kit)
    :twig(a, b, c, d) => {
      farm.add_twig(Point { x: 500 + Int(a), y: b }, Point { x: 500 + Int(c), y: d })
    }
    :take_down(index) => farm.remove_twig(copy farm.frame.twigs.get(index % 8) else return)
    :clear => farm.remove_spare_twigs()
    :unwind(family, count) => farm.unwind(Name { family }, count)
    :wait(ticks) => for _ in 0..Int(ticks) { farm.tick() }
  }
}

fn all_ripe() -> Farm {
  var farm = Farm()
  raise(edit farm, Family.all)
  farm
}

const ripe_farm = all_ripe()

test "whatever is done to the frame, no cocoon is left short of anchors" (moves: List<Move>) {
  var farm = ripe_farm
  for move in moves[..min(moves.size, 30)] {
    _ = make_move(edit farm, move) catch _ { continue }
    for corner in farm.corners() {
      expect corner.cocoons <= 2 and corner.anchors.size >= 3 * corner.cocoons
    }
  }

  expect farm.skeins.all(skein => length(skein.stripes) >= 210)
}

test "a rescue keeps the first of each name, and each egg follows its family's highest" {
  found = [(Family.bao, 7, 10), (Family.pip, 1, 20), (Family.bao, 2, 30), (Family.bao, 7, 40)].map(
    ((family, generation, meters)) => Skein {
      spinner: Name { family, generation },
      shape: :round,
      stripes: [Stretch { dye: :rain, meters }],
    }
  )
  farm = Farm.rescued(found)
  expect farm.skeins == found[..3]
  expect farm.worms.map(worm => worm.name.text()) == ["Miso", "Pip II", "Juno", "Tansy", "Bao VIII"]
}
