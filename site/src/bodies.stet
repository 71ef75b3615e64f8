// Where each silkworm's whole body and each cocoon is on the screen, which the rules don't need to
// know.
import ./art/caterpillar { Body }
import ./art/seat { seats }
import ./art/tags { name_tags, unwind_tags }
import ./clock
import ./keeper
import ./timekeeper

pub live hanging = seats(keeper.farm)
pub live frame_tags = unwind_tags(@hanging)

// These are in the families' order.
pub var all = keeper.farm.worms.map(worm => Body.resting(worm))

pub live tray_tags = name_tags(keeper.farm.worms, @all, @frame_tags)

// These go from the back to the front.
pub live tags = @tray_tags + @frame_tags

var last_moved = clock.seconds

pub fn catch_up() {
  now = clock.seconds

  // No time passes in a window that follows another, so there a body is given a second to arrive.
  elapsed = if timekeeper.is_here { now - @last_moved } else { 1.0 }
  for i, worm in keeper.farm.worms { @all[i].follow(worm, @hanging, now, elapsed) }
  @last_moved = now
}
