import ../rooms { cells_under, moments_on_the_frame, picture_of }
import ../rules/silkworm { lifetime_eights }

// The share of a whole cocoon that would show if the other were whole too, and in front of it.
fn share_beside(seat: Seat, other: Seat) -> F64 {
  (own, covered) = (cells_under(seat, 0, lifetime_eights), cells_under(other, 0, lifetime_eights))
  var showing = 0
  for cell in own {
    if not covered.has(cell) { showing += 1 }
  }

  F64(showing) / F64(own.size)
}

// In a Star, about three fifths of the one behind shows.
test "however two came to share a corner, at least half of each shows" (seed: u32) {
  set_time_limit(120s)
  for farm in moments_on_the_frame(seed) {
    all = seats(farm)
    expect all.size == farm.hanging().size
    for i, seat in all {
      for j, other in all {
        if i != j and seat.corner() == other.corner() { expect share_beside(seat, other) >= 0.5 }
      }
    }
  }
}

test "every whole cocoon can be seen, whatever hangs near it" (seed: u32) {
  set_time_limit(120s)
  for farm in moments_on_the_frame(seed) {
    all = seats(farm)
    picture = picture_of(all)
    for i, seat in all {
      if seat.cocoon.eights.size - seat.cocoon.unwound < lifetime_eights { continue }
      expect picture.count((_, shown) => shown == i) >= 100
    }
  }
}
