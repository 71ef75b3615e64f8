// The tray and the frame with everything that's on them, in the order that it's layered.
import browser
import ../rules/cocoon { Cocoon }
import ../rules/corner { find_corners }
import ../rules/farm { Farm }
import ../rules/silkworm { Silkworm }
import ../rules/twig { Twig }
import ./brush { Pen, Vector, drawn_at, line, place, prompt, xy }
import ./caterpillar { Body, draw_caterpillar }
import ./leaf { FlyingLeaf }
import ./moth { draw_moth, draw_pupa }
import ./seat { Seat }
import ./silk { draw_moorings, draw_silk, middle_of, point_on_eight, surface_of }
import ./tray
import ./twigs { draw_corner_marks, draw_twig }

// These seldom change, and a cocoon is costly to draw, so they needn't be drawn for every frame.
pub fn draw_still_things(pen: Pen, twigs: [Twig], vacated: [Seat]) {
  for twig in twigs { draw_twig(pen, twig) }
  for seat in vacated { draw_hanging(pen, seat) }
  for seat in vacated {
    if seat.is_finished() { prompt(pen, "Unwind", unwind_tag_place(seat.cocoon)) }
  }
}

// The second cocoon of a double has its tag underneath.
pub fn unwind_tag_place(cocoon: Cocoon) -> Vector {
  middle_of(cocoon) + xy(0, if cocoon.corner.cocoons > 0 { 44.0 } else { -44.0 })
}

// Marks the corners that are empty or have room, as they'd be with the twig that's being drawn.
pub fn draw_corners(pen: Pen, farm: Farm, new_twig: Twig?) {
  var twigs = farm.frame.twigs
  if new_twig is some(twig) {
    draw_twig(pen, twig)
    twigs.push(twig)
  }

  for corner in find_corners(twigs, farm.occupied_places()) {
    if corner.cocoons == 0 or corner.has_enough_anchors() { draw_corner_marks(pen, corner) }
  }
}

pub fn draw_living_things(
  pen: Pen,
  farm: Farm,
  bodies: [Body],
  flying: [FlyingLeaf],
  seconds: F64,
) {
  for worm in farm.worms {
    tray.draw_leaves(pen, worm, flying.count(leaf => leaf.family == worm.name.family))
  }

  for i, worm in farm.worms { draw_silkworm(pen, worm, bodies[i], seconds) }
  for i, worm in farm.worms { tray.draw_name_tag(pen, worm, bodies[i]) }
}

fn draw_silkworm(pen: Pen, worm: Silkworm, body: Body, seconds: F64) {
  match worm.stage {
    :egg => tray.draw_egg(pen, worm, seconds)
    :pupa => draw_pupa(pen, body.head)
    :moth => {}
    else => draw_caterpillar(pen, worm, body, seconds)
  }

  if worm.stage == :spinning and worm.cocoon is some(cocoon) {
    draw_fresh_thread(pen, cocoon, body, seconds)
  }

  // The moth that laid an egg is still flying off.
  is_leaving = worm.stage == :egg and worm.name.generation > 1
  if worm.stage == :moth or is_leaving { draw_moth(pen, worm, body.head, seconds) }
}

pub fn draw_hanging(pen: Pen, seat: Seat) {
  drawn_at(pen, seat.corner(), () => {
    draw_moorings(pen, seat.cocoon, seat.surface.center)
    draw_silk(pen, seat.cocoon, seat.surface)
  })
}

// The thread runs from the spinner's mouth to the eight that it's laying.
fn draw_fresh_thread(pen: Pen, cocoon: Cocoon, body: Body, seconds: F64) {
  latest = cocoon.eights.last() else return
  point = point_on_eight(cocoon, surface_of(cocoon), cocoon.eights.size - 1, seconds * 10.0)
  line(pen, body.head, place(cocoon.corner.at) + point, 0.9, latest.dye.color)
}
