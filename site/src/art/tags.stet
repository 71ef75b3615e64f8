// The paper tags. They're laid out here once, both to be drawn and to be tapped.
import browser
import ../rules/family { Name }
import ./brush { Pen, Vector, label_size, prompt, xy }
import ./seat { Seat }

pub type Owner = cocoon(Name)

pub data Tag { owner: Owner, text: Text, center: Vector }

pub fn Tag.half(self) -> Vector { label_size(@text) / 2.0 }

pub fn Tag.covers(self, at: Vector) -> Bool {
  (at.x - @center.x).abs() <= @half().x and (at.y - @center.y).abs() <= @half().y
}

pub fn draw_tag(pen: Pen, tag: Tag) { prompt(pen, tag.text, tag.center) }

// Each is above a cocoon that's alone, and otherwise on the side away from its partner.
pub fn unwind_tags(seats: [Seat]) -> List<Tag> {
  seats.filter(seat => seat.is_finished()).map(seat => {
    outward = seat.surface.outward else xy(0, -1)
    center = seat.middle() + xy(68.0 * outward.x, 44.0 * outward.y)
    Tag { owner: :cocoon(seat.cocoon.spinner), text: "Unwind", center }
  })
}
