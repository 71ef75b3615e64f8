// The parts of the room that never move.
import browser
import ../rules/frame
import ./brush {
  Pane, Pen, Vector, blend, block, curve, dot, fill, line, oval, stroke, trace_oval, wobble, xy,
}

// The room is shown on two canvases, which are side by side unless the screen is narrow.
pub const tree_pane = Pane { width: 340.0, height: 640.0 }
pub const stand_pane = Pane { left: 340.0, width: 620.0, height: 640.0 }

pub const tray_center = xy(650.0, 520.0)
pub const tray_radius = xy(292.0, 100.0)

const width = 960.0
const table_top = 424.0

// This takes in the rim and a little more, since silkworms lean over it.
pub fn is_on_tray(at: Vector) -> Bool {
  offset = at - tray_center
  xy(offset.x / tray_radius.x, offset.y / tray_radius.y).length() < 1.1
}

pub fn draw_wall_and_table(pen: Pen) {
  pen.fill_style = blend(pen, xy(0, 0), xy(0, table_top), ["#f3e3c6", "#e6cda4"])
  pen.fill_rect(0, 0, width + 1.0, table_top)
  pen.fill_style = blend(pen, xy(0, table_top), xy(0, 640), ["#6b4430", "#8a5a3c"])
  pen.fill_rect(0, table_top, width + 1.0, 220)
  block(pen, xy(0, table_top - 5.0), xy(width + 1.0, 7), "#563524")
  for i in 0..18 {
    y = table_top + 10.0 + F64(i) * 12.0
    via = xy(480.0 + 300.0 * wobble(i), y + 12.0 * wobble(i + 40))
    curve(pen, xy(0, y), via, xy(width, y + 5.0 * wobble(i + 80)), 1.2, "#3d20131f")
  }
}

pub fn draw_window(pen: Pen) {
  center = xy(170, 208)
  dot(pen, center, 158, "#b98d5c")
  dot(pen, center, 154, "#8c6240")
  pen.save()
  trace_oval(pen, center, 149, 149)
  pen.clip()
  pen.fill_style = blend(pen, xy(0, 60), xy(0, 330), ["#b5d8e0", "#f1efdc", "#fbd9ae"])
  pen.fill()
  dot(pen, xy(250, 270), 30, "#fff8e4")
  oval(pen, xy(70, 350), 150, 74, "#b9cbc0")
  oval(pen, xy(270, 370), 160, 70, "#9db8ab")
  pen.restore()
}

// A wooden frame with indigo cloth behind it, so that pale silk shows.
pub fn draw_frame(pen: Pen) {
  corner = xy(F64(frame.left) - 12.0, F64(frame.top) - 12.0)
  size = xy(F64(frame.right) + 12.0, F64(frame.bottom) + 12.0) - corner
  block(pen, corner + xy(-4, 0), size + xy(24, 24), "#5a3a2026", radius: 10)
  for x in [corner.x + 60.0, corner.x + size.x - 76.0] {
    block(pen, xy(x, corner.y + size.y), xy(16, 58), "#9a6c42", radius: 3)
  }

  block(pen, corner - xy(13, 13), size + xy(26, 26), "#8c6240", radius: 9)
  block(pen, corner - xy(13, 13), size + xy(26, 22), "#c0935f", radius: 9)
  pen.fill_style = blend(pen, corner, corner + xy(0, size.y), ["#1b2444", "#2b3a63"])
  pen.fill_rect(corner.x, corner.y, size.x, size.y)
  for i in 1..57 {
    y = corner.y + size.y * F64(i) / 57.0
    line(pen, xy(corner.x, y), xy(corner.x + size.x, y), 1.2 + wobble(i), "#ffffff07")
  }

  for i in 1..92 {
    x = corner.x + size.x * F64(i) / 92.0
    line(pen, xy(x, corner.y), xy(x, corner.y + size.y), 1.2 + wobble(i), "#ffffff05")
  }
}

pub fn draw_tray(pen: Pen) {
  (across, down) = (tray_radius.x, tray_radius.y)
  oval(pen, tray_center + xy(5, 15), across + 4.0, down, "#2a140a55")
  oval(pen, tray_center + xy(0, 9), across, down, "#96692f")
  oval(pen, tray_center, across, down, "#e4c283")
  oval(pen, tray_center, across - 9.0, down - 7.0, "#966b37")
  pen.save()
  oval(pen, tray_center + xy(0, 3), across - 12.0, down - 11.0, "#b98f54")
  pen.clip()
  draw_weave(pen)
  pen.restore()

  // The rim is lashed on with cane.
  pen.save()
  pen.line_cap = :butt
  pen.set_line_dash([4, 34])
  trace_oval(pen, tray_center, across - 4.5, down - 3.5)
  stroke(pen, 9, "#a87638")
  pen.restore()
}

fn draw_weave(pen: Pen) {
  corner = tray_center - tray_radius
  pen.begin_path()
  for row in 0..26 {
    for column in 0..16 {
      pen.round_rect(
        corner.x + F64(column * 40 + row % 4 * 10 - 30),
        corner.y + F64(row * 8),
        29,
        6.5,
        2,
      )
    }
  }

  fill(pen, "#c9a266")
}
