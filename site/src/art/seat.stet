// Where each cocoon lies on the frame.
import ../rules/cocoon { Cocoon }
import ../rules/farm { Farm }
import ../rules/silkworm { Stage }
import ./brush { Vector, place }
import ./silk { Surface, surface_of }

// `stage` is its spinner's, and is none once the moth has gone and it can be unwound.
pub data Seat { cocoon: Cocoon, surface: Surface, stage: Stage? }

// Every cocoon on the frame, from the back to the front.
pub fn seats(farm: Farm) -> List<Seat> {
  var all = farm.cocoons.map(cocoon => seat(cocoon, none))
  for worm in farm.worms {
    if worm.cocoon is some(cocoon) { all.push(seat(cocoon, worm.stage)) }
  }

  all.sorted_by(one => one.is_inhabited())
}

fn seat(cocoon: Cocoon, stage: Stage?) -> Seat {
  Seat { cocoon, surface: surface_of(cocoon), stage }
}

pub fn Seat.is_finished(self) -> Bool { @stage is none }

// It has someone inside or on the way, and so is drawn in front of the living things.
pub fn Seat.is_inhabited(self) -> Bool { @stage is some(:climbing | :spinning | :pupa) }

pub fn Seat.corner(self) -> Vector { place(@cocoon.corner.at) }

pub fn Seat.middle(self) -> Vector { @corner() + @surface.center }
