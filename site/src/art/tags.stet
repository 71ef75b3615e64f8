// The paper tags. They're laid out here once, both to be drawn and to be tapped.
import browser
import ../rules/family { Family, Name }
import ../rules/silkworm { Silkworm }
import ./brush { Pen, Vector, label, label_size, place, prompt, xy }
import ./caterpillar { Body }
import ./seat { Seat }

pub type Owner = silkworm(Family) | cocoon(Name)

// A prompt asks the keeper to do something.
pub data Tag { owner: Owner, text: Text, center: Vector, is_prompt: Bool }

pub fn Tag.half(self) -> Vector { label_size(@text) / 2.0 }

pub fn Tag.covers(self, at: Vector) -> Bool {
  (at.x - @center.x).abs() <= @half().x and (at.y - @center.y).abs() <= @half().y
}

pub fn draw_tag(pen: Pen, tag: Tag) {
  if tag.is_prompt { prompt(pen, tag.text, tag.center) } else { label(pen, tag.text, tag.center) }
}

// Each is above a cocoon that's alone, and otherwise on the side away from its partner.
pub fn unwind_tags(seats: [Seat]) -> List<Tag> {
  seats.filter(seat => seat.is_finished()).map(seat => {
    outward = seat.surface.outward else xy(0, -1)
    center = seat.middle() + xy(68.0 * outward.x, 44.0 * outward.y)
    Tag { owner: :cocoon(seat.cocoon.spinner), text: "Unwind", center, is_prompt: true }
  })
}

pub fn name_tags(worms: [Silkworm], bodies: [Body]) -> List<Tag> {
  worms.filter_map(worm => name_tag(worm, bodies[Int(worm.name.family)]))
}

fn name_tag(worm: Silkworm, body: Body) -> Tag? {
  name = worm.name.text()
  text = match worm.stage {
    :egg => "Hatch {name}"
    :molting => "{name} · z z z"
    :seeking => "{name} needs a corner"
    :eating if worm.is_hungry() => "{name} is hungry"
    :eating | :climbing => name
    else => return none
  }

  is_prompt = worm.stage is :egg | :seeking or worm.is_hungry()
  top = if worm.stage == :egg { place(worm.at) - xy(0, 14) } else { body.top() }
  Tag { owner: :silkworm(worm.name.family), text, center: top - xy(0, 14), is_prompt }
}
