// The pupa, and the moth that it becomes.
import browser
import ../rules/silkworm { Silkworm, wing_drying_ticks }
import ./brush { Pen, Vector, curve, dot, drawn_at, fill, is_in_oval, line, oval, stroke, xy }

pub fn draw_pupa(pen: Pen, center: Vector) {
  oval(pen, center, 18, 9, "#a5642c")
  for i in -1..3 {
    x = 5.0 * F64(i)
    curve(pen, center + xy(x, -7), center + xy(x + 4.0, 0), center + xy(x, 7), 1, "#6f3d18")
  }
}

// The moth that laid an egg is still flying off.
pub fn has_moth(worm: Silkworm) -> Bool {
  worm.stage == :moth or (worm.stage == :egg and worm.name.generation > 1)
}

// This takes in the whole sweep of its wings.
pub fn is_on_moth(center: Vector, at: Vector) -> Bool { is_in_oval(center, 45, 28, at) }

// Its wings unfold while it sits on its cocoon, and beat once it flies.
pub fn draw_moth(pen: Pen, worm: Silkworm, center: Vector, seconds: F64) {
  grown = if worm.stage == :moth { min(F64(worm.timer) / F64(wing_drying_ticks), 1.0) } else { 1.0 }
  beat = if grown < 1.0 { grown } else { 0.7 + 0.3 * (seconds * 26.0).sin() }
  drawn_at(pen, center, angle: 0.15 * (seconds * 3.0).sin(), scale: 0.6 + 0.5 * grown, () => {
    for side in [-1.0, 1.0] {
      pen.save()
      pen.scale(side * (0.25 + 0.75 * beat), 1)
      draw_wings(pen)
      pen.restore()
    }

    oval(pen, xy(0, 6), 6, 14, "#e9dcc0")
    dot(pen, xy(0, -4), 6.5, "#fffaf0")
    dot(pen, xy(0, -11), 4.6, "#fffaf0")
    for side in [-1.0, 1.0] { draw_face(pen, side) }
  })
}

fn draw_wings(pen: Pen) {
  oval(pen, xy(15, 11), 15, 10, "#eee3cb", angle: 0.6)
  stroke(pen, 0.8, "#a8946e")
  pen.begin_path()
  pen.move_to(2, -7)
  pen.quadratic_curve_to(24, -24, 41, -15)
  pen.quadratic_curve_to(33, -8, 32, 5)
  pen.quadratic_curve_to(16, 9, 2, 2)
  fill(pen, "#fffaf0")
  stroke(pen, 0.8, "#a8946e")
  curve(pen, xy(29, -16), xy(23, -6), xy(25, 5), 1.4, "#d9c7a0")
  curve(pen, xy(17, -14), xy(19, -4), xy(15, 4), 1, "#d9c7a0")
}

// One eye, and one feathery antenna.
fn draw_face(pen: Pen, side: F64) {
  dot(pen, xy(side * 2.8, -12), 1.6, "#33261d")
  for i in 0..6 {
    root = xy(side * (2.0 + 1.8 * F64(i)), -15.0 - 4.2 * F64(i).sqrt())
    line(pen, root, root + xy(side * 3.0, 1.5), 1.2, "#a5794a")
  }
}
