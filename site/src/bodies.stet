// Where each silkworm's whole body and each cocoon is on the screen, which the rules don't need to
// know.
import ./art/brush { Vector, place }
import ./art/caterpillar { Body }
import ./art/seat { seats }
import ./keeper
import ./rules/family { Family }
import ./rules/silkworm { Silkworm }

pub live hanging = seats(keeper.farm)

// These are in the families' order.
pub var all = keeper.farm.worms.map(worm => Body.resting(worm))

var last_moved = keeper.seconds

pub fn catch_up() {
  now = keeper.seconds
  for i, worm in keeper.farm.worms { @all[i].follow(worm, @hanging, now, now - @last_moved) }
  @last_moved = now
}

// The silkworm on the tray that has some part of itself nearest to this point.
pub fn nearest_to(at: Vector) -> Family? {
  on_tray = keeper.farm.worms.filter(worm => worm.cocoon is none)
  nearest = try on_tray.min_by(worm => distance(worm, at))
  if distance(nearest, at) < 60.0 { nearest.name.family } else { none }
}

fn distance(worm: Silkworm, at: Vector) -> F64 {
  if worm.stage == :egg { return (place(worm.at) - at).length() }
  @all[Int(worm.name.family)].distance(at)
}
