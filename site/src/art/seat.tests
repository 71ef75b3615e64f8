import ../helpers/farms { farm_ready_to_spin }
import ../helpers/random_rooms { cells_under, moments_on_the_frame, picture_of }
import ../rules/point { Point }
import ../rules/silkworm { lifetime_eights }

// The share of a whole cocoon that would show if the other were whole too, and in front of it.
fn share_beside(seat: Seat, other: Seat) -> F64 {
  (own, covered) = (cells_under(seat, 0, lifetime_eights), cells_under(other, 0, lifetime_eights))
  var showing = 0
  for cell in own {
    if not covered.has(cell) { showing += 1 }
  }

  F64(showing) / F64(own.size)
}

// In a Star, about three fifths of the one behind shows.
test "however two came to share a corner, at least half of each shows" (seed: u32) {
  set_time_limit(120s)
  for farm in moments_on_the_frame(seed) {
    all = seats(farm)
    expect all.size == farm.hanging().size
    for i, seat in all {
      for j, other in all {
        if i != j and seat.corner() == other.corner() { expect share_beside(seat, other) >= 0.5 }
      }
    }
  }
}

test "every whole cocoon can be seen, whatever hangs near it" (seed: u32) {
  set_time_limit(120s)
  for farm in moments_on_the_frame(seed) {
    all = seats(farm)
    picture = picture_of(all)
    for i, seat in all {
      if seat.cocoon.eights.size - seat.cocoon.unwound < lifetime_eights { continue }
      expect picture.count((_, shown) => shown == i) >= 100
    }
  }
}

test "two sheets that are strung toward each other both show" {
  var farm = farm_ready_to_spin()
  for (x, direction) in [(600, 1), (690, -1)] {
    for rise in [-20, 0, 20] {
      farm.add_twig(Point { x, y: 200 }, Point { x: x + 52 * direction, y: 200 + rise })
    }

    for _ in 0..600 { farm.tick() }
  }

  all = seats(farm)
  expect all.size >= 2 and all.all(seat => seat.surface.is_flat)
  for seat in all {
    expect all.all(other => other == seat or share_beside(seat, other) >= 0.5)
  }
}
