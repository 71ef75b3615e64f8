// A mulberry leaf, on the tree or in the tray.
import browser
import math { tau }
import ../rules/family { Family }
import ../rules/thread { Dye }
import ./brush { Pen, Vector, curve, dot, drawn_at, is_in_outline, line, shade, stroke, wobble, xy }

pub const leaf_length = 56.0

// The stalk is at the origin, and the tip points right. `tone` lightens or darkens the green.
pub fn draw_leaf(pen: Pen, dye: Dye = :plain, tone: F64 = 0.0, nibbled: F64 = 0.0) {
  pen.save()
  if nibbled > 0.0 { clip_to_uneaten(pen, nibbled) }
  trace_leaf(pen)
  paint = pen.create_linear_gradient(4, 0, leaf_length, 0)
  paint.add_color_stop(0.1, shade("#46883c", tone))
  paint.add_color_stop(0.5, if dye == :plain { shade("#6aa948", tone) } else { dye.color })
  pen.fill_style = paint
  pen.fill()
  stroke(pen, 1, "#24481fa0")
  line(pen, xy(0, 0), xy(leaf_length - 6.0, 0), 1.3, "#eaf6c8a0")
  for side in [-1.0, 1.0] {
    for (start, spread) in [(9.0, 15.0), (19.0, 13.0), (30.0, 8.0)] {
      tip = xy(start + 11.0, side * spread)
      curve(pen, xy(start, 0), xy(start + 3.0, side * spread * 0.6), tip, 0.8, "#eaf6c870")
    }
  }

  if dye != :plain { draw_sparkles(pen) }
  pen.restore()
}

// It's on its way to a silkworm, and `progress` goes from 0 to 1.
pub data FlyingLeaf { family: Family, dye: Dye, from: Vector, to: Vector, progress: F64 = 0.0 }

pub fn draw_flying_leaf(pen: Pen, leaf: FlyingLeaf) {
  share = leaf.progress * (2.0 - leaf.progress)
  lift = xy(0, -(leaf.to - leaf.from).length() * share * (1.0 - share) * 0.8)
  draw_loose_leaf(pen, leaf.from.mix(leaf.to, share) + lift, leaf.dye, 3.0 * share)
}

pub fn draw_loose_leaf(pen: Pen, center: Vector, dye: Dye, angle: F64) {
  drawn_at(pen, center, angle: angle, () => {
    pen.translate(-leaf_length / 2.0, 0)
    draw_leaf(pen, dye: dye)
  })
}

// The outline is a heart with a toothed edge.
const edge = [
  (7.0, 0.0), (4.0, 7.0), (6.0, 14.0), (12.0, 17.5), (14.0, 20.0), (19.0, 19.0), (23.0, 20.5),
  (27.0, 18.0), (32.0, 18.0), (35.0, 14.5), (40.0, 13.0), (42.0, 9.5), (47.0, 7.0), (50.0, 3.0),
  (56.0, 0.0),
]

const outline = edge.map(((x, y)) => xy(x, y)) + edge.reversed().map(((x, y)) => xy(x, -y))

pub fn trace_leaf(pen: Pen) {
  pen.begin_path()
  for point in outline { pen.line_to(point.x, point.y) }
  pen.close_path()
}

// The point is measured as `draw_leaf` draws, from the stalk toward the tip.
pub fn is_on_leaf(point: Vector) -> Bool { is_in_outline(outline, point) }

// It's eaten from the tip, in scallops.
fn clip_to_uneaten(pen: Pen, nibbled: F64) {
  front = leaf_length * (1.0 - nibbled)
  pen.begin_path()
  pen.move_to(-2, -26)
  for i in -2..=2 {
    pen.arc(front + 3.0 * F64(i.abs()), F64(i) * 10.0, 5.5, -tau / 4.0, tau / 4.0, true)
  }

  pen.line_to(-2, 26)
  pen.clip()
}

fn draw_sparkles(pen: Pen) {
  for i in 0..6 {
    dot(pen, xy(30.0 + 12.0 * wobble(i), 9.0 * wobble(i + 9)), 1.1, "#ffffffc0")
  }
}
