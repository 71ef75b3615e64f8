// What counts as a tap, and the run that quick ones make.
//
// A tap on a silkworm's tag may shrink the tag or move it. So it begins a run, which favors that
// silkworm, and lasts while each tap is soon after the one before and near to it.
import ./art/brush { Vector }
import ./art/tags { owner_at }
import ./bodies
import ./keeper
import ./rules/family { Name }

// This is in the screen's pixels. A press may stray this far, and so may the next tap of a run.
const tap_radius = 10.0
const longest_gap = 1s

// One place, in the room's units and in the screen's pixels.
pub data Spot { in_room: Vector, on_screen: Vector }

pub fn Spot.is_near(self, pixel: Vector) -> Bool { (pixel - @on_screen).length() <= tap_radius }

data Run { silkworm: Name, last_tap: Spot }

var run: Run? = none

// The silkworm whose run a tap here would begin or go on with. Her egg doesn't inherit it.
pub fn favored_at(spot: Spot) -> Name? {
  if owner_at(bodies.tags, spot.in_room) is some(:silkworm(family)) {
    return keeper.farm.worm(family).name
  }

  Run { silkworm, last_tap } = try @run
  is_living = keeper.farm.worm(silkworm.family).name == silkworm
  if is_living and last_tap.is_near(spot.on_screen) { silkworm } else { none }
}

// A tap that favored nobody ends the run.
pub action note_tap(spot: Spot, favored: Name?) {
  restart if running

  @run = favored.map(silkworm => Run { silkworm, last_tap: spot })
  await sleep(longest_gap)
  @run = none
}
