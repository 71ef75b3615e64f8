// The paper tags. They're laid out here once, both to be drawn and to be tapped.
import browser
import ../rules/family { Family, Name }
import ../rules/silkworm { Silkworm }
import ./brush { Pen, Vector, label, label_size, place, prompt, xy }
import ./caterpillar { Body }
import ./patch { Patch }
import ./room { stand_pane }
import ./seat { Seat }

pub type Owner = silkworm(Family) | cocoon(Name)

// A prompt asks the keeper to do something.
pub data Tag { owner: Owner, text: Text, center: Vector, is_prompt: Bool }

pub fn Tag.half(self) -> Vector { label_size(@text) / 2.0 }

pub fn Tag.patch(self) -> Patch { Patch { center: @center, half: @half() } }

// The last tag is on top.
pub fn owner_at(tags: [Tag], at: Vector) -> Owner? {
  tags.last_where(tag => tag.patch().contains(at))?.owner
}

pub fn draw_tag(pen: Pen, tag: Tag) {
  if tag.is_prompt { prompt(pen, tag.text, tag.center) } else { label(pen, tag.text, tag.center) }
}

// Takes the free place that's nearest to one of those wanted, favoring the earlier ones. If the
// pane has none left, it's the first anyway.
fn take_place(edit taken: List<Patch>, text: Str, wanted: [Vector]) -> Vector {
  half = label_size(text) / 2.0
  var free: Vector? = none

  // This runs for every frame, so it looks close by before it looks far.
  for farthest in [0.0, 25.0, 50.0, 100.0, 200.0, 900.0] {
    var least_cost = farthest
    for i, ideal in wanted {
      handicap = 20.0 * F64(i)
      if handicap > least_cost { break }
      found = Patch { center: ideal, half }.nearest_room(taken, stand_pane, least_cost - handicap)
        else continue
      (free, least_cost) = (found, handicap + (found - ideal).length())
    }

    if free is not none { break }
  }

  center = free else wanted[0]
  taken.push(Patch { center, half })
  center
}

// Each is above a cocoon that's alone, and otherwise on the side away from its partner. They keep
// off the heart of every cocoon, so that some of it shows even on a crowded frame.
pub fn unwind_tags(seats: [Seat]) -> List<Tag> {
  var tags = List<Tag>()
  var taken = seats.map(seat => Patch {
    center: seat.middle() + (seat.surface.outward else Vector {}) * 10.0,
    half: xy(14, 10),
  })

  for seat in seats {
    if not seat.is_finished() { continue }
    (text, outward) = ("Unwind", seat.surface.outward else xy(0, -1))
    center = take_place(edit taken, text, [seat.middle() + xy(68.0 * outward.x, 44.0 * outward.y)])
    tags.push(Tag { owner: :cocoon(seat.cocoon.spinner), text, center, is_prompt: true })
  }

  tags
}

// Each is above its silkworm, or else below or beside it, and off the silkworms and the frame's
// tags. Eggs have the first choice, and then those who are waiting, since theirs get tapped most.
pub fn name_tags(worms: [Silkworm], bodies: [Body], frame_tags: [Tag]) -> List<Tag> {
  var tags = List<Tag>(), taken = frame_tags.map(tag => tag.patch())
  for i, worm in worms {
    if wording(worm) is not none { taken.append(patches_under(worm, bodies[i])) }
  }

  for worm in worms.sorted_by(one => (one.stage != :egg, not wants_help(one))) {
    (text, family) = (wording(worm) else continue, worm.name.family)
    (top, bottom) = if worm.stage == :egg {
      (place(worm.at) - xy(0, 14), place(worm.at) + xy(0, 14))
    } else {
      bodies[Int(family)].top_and_bottom()
    }

    (middle, aside) = (top.mix(bottom, 0.5), xy(label_size(text).x / 2.0 + 20.0, 0))
    wanted = [top - xy(0, 14), bottom + xy(0, 14), middle - aside, middle + aside]
    center = take_place(edit taken, text, wanted)
    tags.push(Tag { owner: :silkworm(family), text, center, is_prompt: wants_help(worm) })
  }

  tags
}

// What a silkworm covers, from its face to its tail, or an egg's slip of paper.
fn patches_under(worm: Silkworm, body: Body) -> List<Patch> {
  if worm.stage == :egg { return [Patch { center: place(worm.at), half: xy(23, 14) }] }
  body.joints().map(center => Patch { center, half: xy(1.1, 1.1) * body.radius })
}

fn wording(worm: Silkworm) -> Text? {
  name = worm.name.text()
  match worm.stage {
    :egg => "Hatch {name}"
    :molting => "{name} · z z z"
    :seeking => "{name} needs a corner"
    :eating if worm.is_hungry() => "{name} is hungry"
    :eating | :climbing => name
    else => none
  }
}

fn wants_help(worm: Silkworm) -> Bool { worm.stage is :egg | :seeking or worm.is_hungry() }
