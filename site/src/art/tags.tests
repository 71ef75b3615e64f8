import ../helpers/random_rooms {
  fullest_room, moments_on_the_frame, moments_on_the_tray, picture_of,
}
import ../rules/farm { Farm }
import ../rules/silkworm { lifetime_eights }
import ./room { stand_pane }
import ./seat { seats }

// How far a point is from a tag's paper.
fn gap(tag: Tag, at: Vector) -> F64 {
  offset = at - tag.center
  xy(max(offset.x.abs() - tag.half().x, 0.0), max(offset.y.abs() - tag.half().y, 0.0)).length()
}

fn expect_apart_and_in_view(tags: [Tag]) {
  for i, tag in tags {
    (low, high) = (tag.center - tag.half(), tag.center + tag.half())
    expect low.x >= stand_pane.left and high.x <= stand_pane.left + stand_pane.width
    expect low.y >= 0.0 and high.y <= stand_pane.height
    for other in tags[..i] {
      (offset, reach) = (tag.center - other.center, tag.half() + other.half())
      expect offset.x.abs() > reach.x + 1.0 or offset.y.abs() > reach.y + 1.0
    }
  }
}

// Each finished cocoon has one tag, and some of each whole cocoon shows between the tags.
fn expect_clear_frame(farm: Farm) {
  hanging = seats(farm)
  frame_tags = unwind_tags(hanging)
  expect frame_tags.map(tag => tag.owner) == farm.cocoons.map(one => Owner.cocoon(one.spinner))
  tags = frame_tags + name_tags(farm.worms, farm.worms.map(worm => Body.resting(worm)), frame_tags)
  expect_apart_and_in_view(tags)
  var showing = List.filled(hanging.size, 0)
  for cell, shown in picture_of(hanging) {
    if showing[shown] < 50 and tags.all(tag => gap(tag, cell.center()) > 0.0) {
      showing[shown] += 1
    }
  }

  for i, seat in hanging {
    expect showing[i] == 50 or seat.cocoon.eights.size - seat.cocoon.unwound < lifetime_eights
  }
}

test "the Unwind tags are in view, clear of each other, and hide no cocoon" (seed: u32) {
  set_time_limit(120s)
  for farm in moments_on_the_frame(seed) {
    expect_clear_frame(farm)
    hanging = seats(farm)
    for i, tag in unwind_tags(hanging) { expect gap(tag, hanging[i].middle()) < 100.0 }
  }
}

test "even on a frame that's packed with silk, the tags are apart and every cocoon shows" {
  set_time_limit(120s)
  farm = fullest_room()
  expect farm.cocoons.size > 50
  expect_clear_frame(farm)
}

test "a name tag is in view, near its owner, and off every other tag and every face" (seed: u32) {
  set_time_limit(120s)
  for (farm, bodies) in moments_on_the_tray(seed) {
    frame_tags = unwind_tags(seats(farm))
    tags = name_tags(farm.worms, bodies, frame_tags)
    expect_apart_and_in_view(tags + frame_tags)
    for i, worm in farm.worms {
      if worm.stage is :spinning | :pupa | :moth { continue }
      (face, radius) = if worm.stage == :egg {
        (place(worm.at), 14.0)
      } else {
        (bodies[i].head, bodies[i].radius)
      }

      expect tags.all(tag => gap(tag, face) > radius)
      [own] = tags.filter(tag => tag.owner == :silkworm(worm.name.family))
        else panic("it should have one tag")

      // A longer tag may have to go farther to find room.
      parts: List<Vector> = if worm.stage == :egg { [face] } else { bodies[i].joints() }
      expect parts.any(part => gap(own, part) < 60.0 + own.half().x)
    }
  }
}
