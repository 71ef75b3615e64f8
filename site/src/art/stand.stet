// The tray and the frame with everything that's on them, in the order that it's layered.
import browser
import ../rules/corner { find_corners }
import ../rules/farm { Farm }
import ../rules/silkworm { Silkworm }
import ../rules/twig { Twig }
import ./brush { Pen, drawn_at, line }
import ./caterpillar { Body, draw_caterpillar }
import ./leaf { FlyingLeaf }
import ./moth { draw_moth, draw_pupa, has_moth }
import ./seat { Seat, seat_of }
import ./silk { draw_moorings, draw_silk, point_on_eight }
import ./tray
import ./twigs { draw_corner_marks, draw_twig }

// These seldom change, and a cocoon is costly to draw, so they needn't be drawn for every frame.
pub fn draw_still_things(pen: Pen, twigs: [Twig], vacated: [Seat]) {
  for twig in twigs { draw_twig(pen, twig) }
  for seat in vacated { draw_hanging(pen, seat) }
}

// Marks the corners that are empty or have room, as they'd be with the twig that's being drawn.
pub fn draw_corners(pen: Pen, farm: Farm, new_twig: Twig?) {
  var twigs = farm.frame.twigs
  if new_twig is some(twig) {
    draw_twig(pen, twig)
    twigs.push(twig)
  }

  for corner in find_corners(twigs, farm.occupied_places()) {
    if corner.cocoons == 0 or corner.has_enough_anchors() { draw_corner_marks(pen, corner) }
  }
}

pub fn draw_living_things(
  pen: Pen,
  farm: Farm,
  seats: [Seat],
  bodies: [Body],
  flying: [FlyingLeaf],
  seconds: F64,
) {
  for worm in farm.worms {
    tray.draw_leaves(pen, worm, flying.count(leaf => leaf.family == worm.name.family))
  }

  for i, worm in farm.worms { draw_silkworm(pen, worm, bodies[i], seats, seconds) }
}

fn draw_silkworm(pen: Pen, worm: Silkworm, body: Body, seats: [Seat], seconds: F64) {
  match worm.stage {
    :egg => tray.draw_egg(pen, worm, seconds)
    :pupa => if worm.cocoon is some(cocoon) { draw_pupa(pen, seat_of(seats, cocoon).middle()) }
    :moth => {}
    else => draw_caterpillar(pen, worm, body, seconds)
  }

  if worm.stage == :spinning and worm.cocoon is some(cocoon) {
    draw_fresh_thread(pen, seat_of(seats, cocoon), body, seconds)
  }

  if has_moth(worm) { draw_moth(pen, worm, body.head, seconds) }
}

pub fn draw_hanging(pen: Pen, seat: Seat) {
  drawn_at(pen, seat.corner(), () => {
    draw_moorings(pen, seat.cocoon, seat.surface.center)
    draw_silk(pen, seat.cocoon, seat.surface)
  })
}

// The thread runs from the spinner's mouth to the eight that it's laying.
fn draw_fresh_thread(pen: Pen, seat: Seat, body: Body, seconds: F64) {
  latest = seat.cocoon.eights.last() else return
  point = point_on_eight(seat.cocoon, seat.surface, seat.cocoon.eights.size - 1, seconds * 10.0)
  line(pen, body.head, seat.corner() + point, 0.9, latest.dye.color)
}
