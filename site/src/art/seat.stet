// Where each cocoon lies on the frame. That depends on what else hangs there now, so it's worked
// out afresh and never saved.
import math { pi }
import ../rules/cocoon { Cocoon }
import ../rules/corner { reach }
import ../rules/farm { Farm }
import ../rules/silkworm { Silkworm, Stage }
import ./brush { Vector, place, toward, xy }
import ./silk { Surface, surface_of }

// `stage` is its spinner's, and is none once the moth has gone and it can be unwound.
pub data Seat { cocoon: Cocoon, surface: Surface, stage: Stage? }

// Every cocoon on the frame, from the back to the front.
pub fn seats(farm: Farm) -> List<Seat> {
  hanging = farm.hanging()
  all = hanging.map(cocoon => {
    spinner: read Silkworm? = farm.worms.first_where(worm => worm.name == cocoon.spinner)
    Seat { cocoon, surface: surface_among(cocoon, hanging), stage: spinner?.stage }
  })

  all.sorted_by(seat => seat.is_inhabited())
}

fn surface_among(cocoon: Cocoon, hanging: [Cocoon]) -> Surface {
  at = cocoon.corner.at
  for other in hanging {
    is_partner = other.corner.at == at and other.spinner != cocoon.spinner
    if is_partner { return surface_beside(cocoon, other) }
  }

  // A sheet may be strung well to one side of its corner, where a close neighbor would cover it.
  alone = surface_of(cocoon)
  is_crowded = hanging.any(other => 0.0 < other.corner.at.distance(at) < 2.5 * reach)
  if alone.is_flat and is_crowded { Surface { ..alone, center: Vector {} } } else { alone }
}

fn surface_beside(cocoon: Cocoon, partner: Cocoon) -> Surface {
  side = if precedence(cocoon) < precedence(partner) { -1.0 } else { 1.0 }
  first: read Cocoon = if side < 0.0 { cocoon } else { partner }
  are_round = not cocoon.corner.is_flat() and not partner.corner.is_flat()

  // A round one that came to an empty corner with room for two has left room for another.
  own = surface_of(cocoon)
  if are_round and first.corner.cocoons == 0 and first.corner.fits_two() {
    return Surface { ..own, outward: xy(0, side) }
  }

  // Any other two lie the way that the first does, on either side of their corner.
  angle = surface_of(first).angle
  outward = toward(angle + pi / 2.0) * side
  Surface { ..own, center: outward * 0.6 * own.half.y, angle, outward }
}

// One that found its corner empty comes first. Both may have found it in use, and then their names
// decide, so that two never change sides while they're together.
fn precedence(cocoon: Cocoon) -> (Int, Int, Int) {
  (cocoon.corner.cocoons, Int(cocoon.spinner.family), cocoon.spinner.generation)
}

pub fn seat_of(seats: [Seat], cocoon: Cocoon) -> read Seat {
  seats.first_where(seat => seat.cocoon.spinner == cocoon.spinner)
    else panic("every cocoon has a seat")
}

pub fn Seat.is_finished(self) -> Bool { @stage is none }

// It has someone inside or on the way, and so is drawn in front of the living things.
pub fn Seat.is_inhabited(self) -> Bool { @stage is some(:climbing | :spinning | :pupa) }

pub fn Seat.corner(self) -> Vector { place(@cocoon.corner.at) }

pub fn Seat.middle(self) -> Vector { @corner() + @surface.center }
