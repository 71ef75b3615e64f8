// Rooms that are played at random by the ordinary rules, and a slow picture of the silk in them.
import math { tau }
import random { Rng }
import ./art/brush { Vector, place, toward, xy }
import ./art/seat { Seat }
import ./helpers { farm_ready_to_spin }
import ./rules/farm { Farm }
import ./rules/frame
import ./rules/point { Point }
import ./rules/silkworm { lifetime_eights }

const ripe_farm = farm_ready_to_spin()

// One room at a dozen moments. Its twigs go up a few at a time round two or three places that are
// close together, and often at the frame's edge, while its cocoons are spun and unwound.
pub fn moments_on_the_frame(seed: u32) -> List<Farm> {
  var rng = random.new(seed), farm = ripe_farm, moments = List<Farm>()
  var hubs = [Point { x: 350 + rng.below(600), y: 20 + rng.below(380) }].map(frame.keep_inside)
  for _ in 0..rng.below(3) {
    beside = place(hubs[0]) + toward(tau * rng.float()) * (73.0 + 50.0 * rng.float())
    hubs.push(frame.keep_inside(beside.point()))
  }

  // Twigs that keep near one direction make flat corners.
  (grain, spread) = (tau * rng.float(), if rng.chance(0.5) { 0.9 } else { tau })
  for _ in 0..12 {
    for _ in 0..rng.below(4) {
      hub = place(hubs[rng.below(hubs.size)])
      arm = toward(grain + spread * rng.float()) * 55.0
      from = if rng.chance(0.3) { hub } else { hub - arm }
      _ = farm.add_twig(from.point(), (hub + arm).point()) catch _ { continue }
    }

    if rng.chance(0.4) and rng.choice(farm.cocoons) is some(cocoon) {
      farm.unwind(cocoon.spinner, if rng.chance(0.6) { lifetime_eights } else { rng.below(210) })
    }

    for _ in 0..rng.below(250) { farm.tick() }
    moments.push(farm)
  }

  moments
}

// A square of the room, two units across.
pub data Cell { column: Int, row: Int }

pub fn Cell.center(self) -> Vector { xy(F64(@column), F64(@row)) * 2.0 }

// The cells under the part of a cocoon that's made of these eights.
pub fn cells_under(seat: Seat, from: Int, to: Int) -> Set<Cell> {
  var cells = Set<Cell>()
  for eight in from..to by 2 {
    along = 2.0 * F64(eight) / F64(lifetime_eights) - 1.0
    (top, bottom) = (seat.surface.at(xy(along, -1)), seat.surface.at(xy(along, 1)))
    for step in 0..=64 {
      at = ((seat.corner() + top.mix(bottom, F64(step) / 64.0)) / 2.0).point()
      cells.add(Cell { column: at.x, row: at.y })
    }
  }

  cells
}

// Which of the seats has its silk showing in each cell, found by painting one over another.
pub fn picture_of(seats: [Seat]) -> Map<Cell, Int> {
  var picture = Map<Cell, Int>()
  for i, seat in seats {
    for cell in cells_under(seat, seat.cocoon.unwound, seat.cocoon.eights.size) {
      picture[cell] = i
    }
  }

  picture
}
