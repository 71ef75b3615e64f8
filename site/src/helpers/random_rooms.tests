// Rooms that are played at random by the ordinary rules, and a slow picture of the silk in them.
import math { tau }
import random { Rng }
import ../art/brush { Vector, place, toward, xy }
import ../art/caterpillar { Body }
import ../art/seat { Seat, seats }
import ../rules/family { Family }
import ../rules/farm { Farm }
import ../rules/frame
import ../rules/point { Point }
import ../rules/silkworm { lifetime_eights }
import ./farms { farm_in_generation, farm_ready_to_spin }

const ripe_farm = farm_ready_to_spin()

// One room at a dozen moments. Its twigs go up a few at a time round two or three places that are
// close together, and often at the frame's edge, while its cocoons are spun and unwound.
pub fn moments_on_the_frame(seed: u32) -> List<Farm> {
  var rng = random.new(seed), farm = ripe_farm, moments = List<Farm>()
  var hubs = [Point { x: 350 + rng.below(600), y: 20 + rng.below(380) }].map(frame.keep_inside)
  for _ in 0..rng.below(3) {
    beside = place(hubs[0]) + toward(tau * rng.float()) * (73.0 + 50.0 * rng.float())
    hubs.push(frame.keep_inside(beside.point()))
  }

  // Twigs that keep near one direction make flat corners.
  (grain, spread) = (tau * rng.float(), if rng.chance(0.5) { 0.9 } else { tau })
  for _ in 0..12 {
    for _ in 0..rng.below(4) {
      hub = place(hubs[rng.below(hubs.size)])
      arm = toward(grain + spread * rng.float()) * 55.0
      from = if rng.chance(0.3) { hub } else { hub - arm }
      _ = farm.add_twig(from.point(), (hub + arm).point()) catch _ { continue }
    }

    if rng.chance(0.4) and rng.choice(farm.cocoons) is some(cocoon) {
      farm.unwind(cocoon.spinner, if rng.chance(0.6) { lifetime_eights } else { rng.below(210) })
    }

    for _ in 0..rng.below(250) { farm.tick() }
    moments.push(farm)
  }

  moments
}

// One room at twenty moments, while its silkworms are hatched, fed and given corners by fits and
// starts. Some have long names, as they do after many generations.
pub fn moments_on_the_tray(seed: u32) -> List<(Farm, List<Body>)> {
  var rng = random.new(seed), moments = List<(Farm, List<Body>)>()
  var farm = farm_in_generation([1, 2, 38][rng.below(3)])
  var bodies = farm.worms.map(worm => Body.resting(worm))
  for _ in 0..20 {
    for family in Family.all {
      if rng.chance(0.3) { farm.hatch(family) }
      for _ in 0..rng.below(6) {
        _ = farm.feed(family, farm.tree.first_leaf() else break, :plain) catch _ { break }
      }
    }

    if rng.chance(0.1) {
      _ = farm.add_kit(:star) catch _ { continue }
    }

    for _ in 0..=rng.below(150) {
      for _ in 0..3 { farm.tick() }
      hanging = seats(farm)
      for i, worm in farm.worms { bodies[i].follow(worm, hanging, 0.0, 0.3) }
    }

    // A room that has just been opened has its bodies lying another way.
    if rng.chance(0.2) { bodies = farm.worms.map(worm => Body.resting(worm)) }
    moments.push((farm, bodies))
  }

  moments
}

// All 24 twigs make a lattice with its corners as close as they can be, and every one is filled.
pub fn fullest_room() -> Farm {
  var farm = Farm()
  for i in 0..8 { farm.add_twig(lattice(i, -1).point(), lattice(i, 5).point()) }
  for i in 0..5 { farm.add_twig(lattice(-1, i).point(), lattice(8, i).point()) }
  for i in -3..8 {
    (first, last) = (max(0, -i), min(4, 7 - i))
    (from, to) = (lattice(i + first, first) - xy(6, 6), lattice(i + last, last) + xy(8, 8))
    _ = farm.add_twig(from.point(), to.point()) catch _ { continue }
  }

  while farm.corners().any(corner => corner.has_enough_anchors()) {
    for family in Family.all { farm.hatch(family) }
    while farm.worms.any(worm => worm.stage is not :egg | :seeking) {
      if farm.hungriest() is some(family) and farm.tree.first_leaf() is some(stalk) {
        farm.feed(family, stalk, :rain)
      }

      farm.tick()
    }

    farm.tick()
  }

  farm
}

fn lattice(column: Int, row: Int) -> Vector { xy(390, 60) + xy(F64(column), F64(row)) * 74.0 }

// A square of the room, two units across.
pub data Cell { column: Int, row: Int }

pub fn Cell.center(self) -> Vector { xy(F64(@column), F64(@row)) * 2.0 }

// The cells under the part of a cocoon that's made of these eights.
pub fn cells_under(seat: Seat, from: Int, to: Int) -> Set<Cell> {
  var cells = Set<Cell>()
  for eight in from..to by 2 {
    along = 2.0 * F64(eight) / F64(lifetime_eights) - 1.0
    (top, bottom) = (seat.surface.at(xy(along, -1)), seat.surface.at(xy(along, 1)))
    for step in 0..=64 {
      at = ((seat.corner() + top.mix(bottom, F64(step) / 64.0)) / 2.0).point()
      cells.add(Cell { column: at.x, row: at.y })
    }
  }

  cells
}

// Which of the seats has its silk showing in each cell, found by painting one over another.
pub fn picture_of(seats: [Seat]) -> Map<Cell, Int> {
  var picture = Map<Cell, Int>()
  for i, seat in seats {
    for cell in cells_under(seat, seat.cocoon.unwound, seat.cocoon.eights.size) {
      picture[cell] = i
    }
  }

  picture
}
