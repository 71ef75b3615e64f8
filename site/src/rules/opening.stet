// The room that a newcomer walks into, with something at every stage of life. It's played out by
// the ordinary rules, so its cocoons are as true as any.
import ./family { Family }
import ./farm { Farm }
import ./thread { Dye }
import ./ticks { ticks_per_second }

pub fn opening_farm() -> Farm {
  play_opening() catch refusal { panic("the opening was refused: {refusal.reason}") }
}

fn play_opening() -> Farm {
  var farm = Farm()
  farm.add_kit(:cross)
  raise(edit farm, :juno, [
    (:honey, 3), (:ember, 2), (:rosehip, 3), (:dusk, 2), (:rain, 3), (:jade, 2),
  ])
  pass(edit farm, seconds: 170)
  raise(edit farm, :miso, [
    (:plain, 2), (:rain, 3), (:plain, 1), (:jade, 3), (:plain, 1), (:rain, 3), (:honey, 2),
  ])
  pass(edit farm, seconds: 130)
  raise(edit farm, :bao, [(:rosehip, 3), (:plain, 2), (:rosehip, 2), (:honey, 3), (:ember, 3)])
  pass(edit farm, seconds: 42)
  raise(edit farm, :tansy, [(:dusk, 3), (:rain, 2)])
  pass(edit farm, seconds: 16)
  farm.add_kit(:fork)
  pass(edit farm, seconds: 14)
  raise(edit farm, :pip, [(:plain, 1)])
  farm
}

fn raise(edit farm: Farm, family: Family, menu: [(Dye, Int)]) {
  farm.hatch(family)
  for (dye, leaves) in menu {
    for _ in 0..leaves {
      farm.feed(family, farm.tree.first_leaf() else panic("the tree ran out"), dye)
    }
  }
}

fn pass(edit farm: Farm, seconds: Int = 1) {
  for _ in 0..seconds * ticks_per_second { farm.tick() }
}
