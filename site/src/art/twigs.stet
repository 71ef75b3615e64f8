// Twigs on the frame, and the marks that show what would be spun in their corners.
import browser
import ../rules/corner { Corner, reach }
import ../rules/twig { Twig }
import ../words
import ./brush { Pen, dot, label, line, place, stroke, toward, trace_oval, wobble, xy }

pub fn draw_twig(pen: Pen, twig: Twig) {
  (from, to) = (place(twig.from), place(twig.to))
  seed = twig.from.x + 3 * twig.from.y
  joint_count = (twig.length() / 26.0).to_int_clamped(1, 40)
  joints = List.filled_by(joint_count + 1, i => {
    from.mix(to, F64(i) / F64(joint_count)) + xy(wobble(seed + i), wobble(seed - i)) * 1.3
  })

  for (offset, width, color) in [
    (xy(2, 4), 6.0, "#111731"), (xy(0, 0), 6.0, "#8d6642"), (xy(-0.6, -1.1), 2.2, "#c29a6b"),
  ] {
    for i in 1..joints.size {
      taper = 1.0 - 0.35 * F64(i) / F64(joint_count)
      line(pen, joints[i - 1] + offset, joints[i] + offset, width * taper, color)
    }
  }

  for i in 1..joint_count by 2 {
    bud = joints[i] + toward((to - from).angle() + 0.8 * wobble(seed + 5 * i).sign()) * 9.0
    line(pen, joints[i], bud, 2.6, "#8d6642")
    dot(pen, bud, 1.6, "#c29a6b")
  }
}

// A ring at the edge of a caterpillar's reach, with a bead on each anchor.
pub fn draw_corner_marks(pen: Pen, corner: Corner) {
  center = place(corner.at)
  color = if corner.has_enough_anchors() { "#ffd977" } else { "#aab3cf" }
  pen.save()
  pen.set_line_dash([2, 6])
  trace_oval(pen, center, reach, reach)
  stroke(pen, 1.2, "{color}a0")
  pen.restore()
  for anchor in corner.anchors {
    dot(pen, place(anchor), 7, "{color}40")
    dot(pen, place(anchor), 3.6, color)
  }

  caption = words.corner_caption(corner)
  label(pen, caption, center + xy(0, reach + 16.0), paper: "#1b2444d0", ink: color)
}

pub fn draw_take_down_mark(pen: Pen, twig: Twig) {
  line(pen, place(twig.from), place(twig.to), 10, "#ffffff50")
}
