// The loom, with a piece on it and the shuttle at its next row.
import browser
import ../rules/loom { Work }
import ../rules/thread { Dye }
import ./backdrop { draw_backdrop }
import ./brush { Pen, Vector, blend, block, drawn_at, fill, line, oval, shade, xy }
import ./cloth { Spread, cloth_pane, draw_piece, spread_of }

const wood = "#b9854f"

// `travel` goes from 0 to 1 as the shuttle crosses.
pub fn draw_loom(pen: Pen, work: Work, travel: F64) {
  draw_backdrop(pen, cloth_pane)
  spread = spread_of(work.piece.kind, max(F64(pen.canvas.width), 1.0))
  draw_frame(pen, spread)
  draw_piece(pen, work.piece, work.rows)

  // The reed waits just below the shuttle, to beat its row into place.
  (left, right) = (spread.corner.x, spread.corner.x + spread.size.x)
  fell = spread.corner.y + spread.pitch * F64(work.rows)
  reed = min(fell + 30.0, spread.corner.y + spread.size.y + 4.0)
  draw_beam(pen, xy(left - 20.0, reed), xy(spread.size.x + 40.0, 7))

  is_going_right = work.rows % 2 == 0
  (from, to) = if is_going_right { (left, right) } else { (right, left) }
  first_thread = if is_going_right { 0 } else { work.piece.kind.threads - 1 }
  dye = work.piece.crossings()[work.rows * work.piece.kind.threads + first_thread].weft?.dye
    else panic("a piece on the loom has all its silk")
  at = xy(from + (to - from) * travel, fell + 15.0)
  line(pen, xy(from, fell + spread.pitch / 2.0), at, 1.6, dye.color)
  drawn_at(pen, at, () => draw_shuttle(pen, dye))
}

fn draw_frame(pen: Pen, spread: Spread) {
  (corner, size) = (spread.corner, spread.size)
  for x in [corner.x - 23.0, corner.x + size.x + 11.0] {
    block(pen, xy(x, corner.y - 19.0), xy(12, size.y + 44.0), shade(wood, -0.3), radius: 4)
  }

  for y in [corner.y - 15.0, corner.y + size.y + 1.0] {
    draw_beam(pen, xy(corner.x - 27.0, y), xy(size.x + 54.0, 14))
  }
}

fn draw_beam(pen: Pen, corner: Vector, size: Vector) {
  block(pen, corner, size, wood, radius: size.y / 2.0)
  pen.fill_style = blend(pen, corner, corner + xy(0, size.y), ["#fff4", "#fff0", "#28101e55"])
  pen.fill()
}

// It's shaped like a boat, with a bobbin of weft in its hollow.
fn draw_shuttle(pen: Pen, dye: Dye) {
  oval(pen, xy(0, 5), 28, 8, "#0a0e2266")
  pen.begin_path()
  pen.move_to(-30, 0)
  pen.bezier_curve_to(-16, -12, 16, -12, 30, 0)
  pen.bezier_curve_to(16, 12, -16, 12, -30, 0)
  fill(pen, shade(wood, 0.3))
  block(pen, xy(-15, -5.5), xy(30, 11), shade(wood, -0.6), radius: 5)
  oval(pen, xy(0, 0), 13, 4.2, dye.color)
  oval(pen, xy(0, -1.4), 9, 1.2, shade(dye.color, 0.5))
}
