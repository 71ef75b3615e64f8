import ./family { Family }

const anchors = [(648, 200), (600, 248), (552, 200), (600, 152)].map(((x, y)) => Point { x, y })
const cross = Corner { at: Point { x: 600, y: 200 }, anchors }

fn hatchling() -> Silkworm {
  var worm = Silkworm(Name { family: :pip })
  worm.hatch()
  worm
}

fn live_for(edit worm: Silkworm, seconds: Int, corners: [Corner] = []) -> Cocoon? {
  for _ in 0..seconds * ticks_per_second {
    if worm.tick(corners) is some(cocoon) { return cocoon }
  }

  none
}

test "it molts after 1, 3, 6 and 10 leaves, and eats nothing while it does" {
  var worm = hatchling()
  while worm.wants_leaf() { worm.serve(:plain) }
  var molted_after = List<(Int, Int)>()
  while worm.stage != :seeking {
    _ = worm.tick([cross])
    if worm.stage == :molting { molted_after.push((worm.molts, worm.eaten)) }
  }

  expect Set.of(molted_after) == Set.of([(0, 1), (1, 3), (2, 6), (3, 10)])
  expect molted_after.size == 4 * molt_ticks and worm.eaten == 15
}

test "one leaf short, it waits for ever and never spins" {
  var worm = hatchling()
  for _ in 0..14 { worm.serve(:plain) }
  expect live_for(edit worm, 1000, corners: [cross]) is none
  expect worm.stage == :eating and worm.molts == 4 and worm.is_hungry()
}

test "with no corner it waits, and it goes on once there is one" {
  var worm = hatchling()
  while worm.wants_leaf() { worm.serve(:jade) }
  expect live_for(edit worm, 1000) is none and worm.stage == :seeking
  expect live_for(edit worm, 60, corners: [cross]) is not none
  expect worm.name.text() == "Pip II" and worm.stage == :egg and not worm.wants_leaf()
}

test "only the first leaf after 25 seconds of waiting is a lean meal" {
  var worm = hatchling()
  _ = live_for(edit worm, 24)
  expect not worm.is_hungry()
  _ = live_for(edit worm, 1)
  worm.serve(:rain)
  worm.serve(:rain)
  expect worm.meals.map(meal => meal.is_lean) == [true, false] and worm.nibbled() == 0.0
}

// The meters that it spins in all, if it's kept waiting just before this many of its leaves.
fn meters_spun(family: Family, corner: Corner, lean_meals: Int = 0) -> Int {
  var worm = Silkworm(Name { family })
  worm.hatch()
  for meal in 0..15 {
    if meal < lean_meals { _ = live_for(edit worm, 45) }
    worm.serve(:plain)
  }

  cocoon = live_for(edit worm, 200, corners: [corner]) else panic("it should have finished")
  cocoon.eights.sum(eight => eight.meters)
}

// Each has 210 ordinary eights, and whole rounds of its pattern even out. What's left over is two
// ordinary eights for Miso, one long one for Pip, 21 for Juno, 3 for Tansy and 11 for Bao, who
// also gets as far as one short one.
test "each family spins its own length, more of it in a flat corner, and less after lean meals" {
  (family, meters) = each(
    (Family.miso, 840),
    (Family.pip, 631),
    (Family.juno, 861),
    (Family.tansy, 1053),
    (Family.bao, 850),
  )
  flat = Corner { ..cross, anchors: anchors[..3] }
  expect meters_spun(family, cross) == meters
  expect meters_spun(family, flat) == meters + 210
  expect meters_spun(family, cross, lean_meals: 2) == meters - 28
  expect meters_spun(family, flat, lean_meals: 15) == meters
}

test "whenever its leaves come, they end up as silk in that order" (menu: List<(Dye, u8)>) {
  var worm = hatchling()
  var expected = List<Dye>()
  for i in 0..15 {
    (dye, pause) = menu.get(i) else (Dye.plain, u8(0))
    _ = live_for(edit worm, pause / 8)
    worm.serve(dye)
    expected.extend([dye; 14])
  }

  cocoon = live_for(edit worm, 200, corners: [cross]) else panic("it should have finished")
  expect cocoon.eights.map(eight => eight.dye) == expected
}
