// Woven silk. Its threads are drawn in their own colors, and then lit by a tile that repeats.
import browser
import math { pi }
import ../rules/piece { Crossing, Kind, Piece, Silk, Weave }
import ./backdrop { draw_backdrop, draw_caption }
import ./brush {
  Pane, Pen, Vector, blend, block, drawn_at, offscreen_pen, oval, shade, stroke, trace_oval, wobble,
  xy,
}

pub const cloth_pane = Pane { width: 480.0, height: 600.0 }

const center = xy(240, 290)
const most_room = xy(420, 540)

// These are in crossings. Every weave repeats after four.
const thread_width = 0.8
const repeat = 4
const selvedge = 1.0

// Where a piece's top left corner is in the pane, and how far apart its threads are.
pub data Spread { corner: Vector, pitch: F64, size: Vector }

// Threads are a whole number of pixels apart, or bands would show that aren't in the cloth.
pub fn spread_of(kind: Kind, canvas_width: F64) -> Spread {
  scale = canvas_width / cloth_pane.width
  count = xy(F64(kind.threads), F64(kind.rows))
  most = min(most_room.x / count.x, most_room.y / count.y) * scale
  pitch = (if most < 2.0 { most } else { most.floor() }) / scale
  corner = (center - count * pitch / 2.0) * scale
  Spread { corner: xy(corner.x.round(), corner.y.round()) / scale, pitch, size: count * pitch }
}

pub fn draw_cloth(pen: Pen, piece: Piece, caption: Str = "") {
  draw_backdrop(pen, cloth_pane)
  if not piece.has_its_silk() {
    spread = spread_of(piece.kind, max(F64(pen.canvas.width), 1.0))
    block(pen, spread.corner, spread.size, "#e9dfc81c")
  }

  draw_piece(pen, piece, piece.kind.rows)
  draw_caption(pen, cloth_pane, caption, font_size: 17, baseline: 587)
}

// Below this many rows, the warp is bare.
pub fn draw_piece(pen: Pen, piece: Piece, rows: Int) {
  width = F64(pen.canvas.width)
  if width == 0.0 { return }
  spread = spread_of(piece.kind, width)

  // Where threads are too fine for the screen, they're drawn larger and shrunk.
  on_screen = spread.pitch * width / cloth_pane.width
  pixels = if on_screen < 1.999 { 4.0 } else { on_screen.round() }
  size = xy(F64(piece.kind.threads), F64(piece.kind.rows)) + xy(2, 2) * selvedge
  offscreen = offscreen_pen(size * pixels, pixels) else return
  offscreen.translate(selvedge, selvedge)
  draw_threads(offscreen, piece, rows, pixels)

  corner = spread.corner - xy(selvedge, selvedge) * spread.pitch
  pen.image_smoothing_quality = :high
  pen.draw_image(offscreen.canvas, corner.x, corner.y, size.x * spread.pitch, size.y * spread.pitch)
}

fn draw_threads(pen: Pen, piece: Piece, rows: Int, pixels: F64) {
  all = piece.crossings()
  begun = all[..rows * piece.kind.threads]
  woven = begun.filter(crossing => crossing.warp is not none and crossing.weft is not none)
  draw_turns(pen, piece.kind, all, rows)
  draw_bars(pen, all, is_warp: true, width: 0.45)
  draw_bars(pen, begun, is_warp: false, width: 0.45)
  if woven.is_empty() { return }

  // The thread beneath shows at either side of the one that's on top.
  (up, down) = (woven.filter(it => it.has_warp_on_top), woven.filter(it => not it.has_warp_on_top))
  draw_bars(pen, up, is_warp: false, width: 1.0)
  draw_bars(pen, down, is_warp: true, width: 1.0)
  draw_bars(pen, up, is_warp: true, width: thread_width)
  draw_bars(pen, down, is_warp: false, width: thread_width)

  threads = woven.max_by(crossing => crossing.thread)?.thread else 0
  size = xy(F64(threads + 1), F64(woven[woven.size - 1].row + 1))
  draw_light(pen, piece, size, pixels)
  draw_slubs(pen, woven.filter(has_slub))
}

fn draw_bars(pen: Pen, crossings: [Crossing], is_warp: Bool = false, width: F64 = 1.0) {
  size = if is_warp { xy(width, 1) } else { xy(1, width) }
  (left, top) = (0.5 - size.x / 2.0, 0.5 - size.y / 2.0)
  var color = ""
  for crossing in crossings {
    silk = (if is_warp { crossing.warp } else { crossing.weft }) else continue
    if silk.dye.color != color {
      color = silk.dye.color
      pen.fill_style = color
    }

    pen.fill_rect(F64(crossing.thread) + left, F64(crossing.row) + top, size.x, size.y)
  }
}

// A small loop shows wherever the warp or the weft turns back.
fn draw_turns(pen: Pen, kind: Kind, crossings: [Crossing], rows: Int) {
  for thread in 1..kind.threads {
    row = if thread % 2 == 0 { 0 } else { kind.rows - 1 }
    silk = crossings[row * kind.threads + thread].warp else break
    draw_loop(pen, xy(F64(thread), if row == 0 { 0.0 } else { F64(kind.rows) }), silk)
  }

  for row in 1..rows {
    thread = if row % 2 == 0 { 0 } else { kind.threads - 1 }
    silk = crossings[row * kind.threads + thread].weft else break
    draw_loop(pen, xy(if thread == 0 { 0.0 } else { F64(kind.threads) }, F64(row)), silk)
  }
}

fn draw_loop(pen: Pen, at: Vector, silk: Silk) {
  trace_oval(pen, at, 0.5, 0.5)
  stroke(pen, 0.45, silk.dye.color)
}

fn draw_light(pen: Pen, piece: Piece, size: Vector, pixels: F64) {
  tile = light_tile(piece.weave, pixels) else return
  pen.save()
  pen.global_composite_operation = :source_atop

  // Broad bands of sheen lie across the whole piece.
  far = xy(F64(piece.kind.threads), F64(piece.kind.rows))
  pen.fill_style = blend(pen, xy(0, 0), far, ["#fff0", "#ffffff24", "#fff0", "#ffffff1c", "#fff0"])
  pen.fill_rect(0, 0, size.x, size.y)
  if pen.create_pattern(tile.canvas, "repeat") is some(pattern) {
    pen.scale(1.0 / pixels, 1.0 / pixels)
    pen.fill_style = pattern
    pen.fill_rect(0, 0, size.x * pixels, size.y * pixels)
  }

  pen.restore()
}

// It's shadow, apart from each float, which is where a thread passes over one or two others.
fn light_tile(weave: Weave, pixels: F64) -> Pen? {
  pen = try offscreen_pen(xy(F64(repeat), F64(repeat)) * pixels, pixels)
  block(pen, xy(0, 0), xy(F64(repeat), F64(repeat)), "#28101e70")

  // The floats that run in from the tile's neighbors are drawn too.
  pen.translate(-repeat, -repeat)
  for thread in repeat - 1..2 * repeat {
    for row in repeat - 1..2 * repeat {
      is_warp = weave.has_warp_on_top(thread, row)
      (right, down) = if is_warp { (0, 1) } else { (1, 0) }
      if weave.has_warp_on_top(thread - right, row - down) == is_warp { continue }
      span = if weave.has_warp_on_top(thread + right, row + down) == is_warp { 2.0 } else { 1.0 }
      middle =
        xy(F64(thread), F64(row)) + xy(0.5, 0.5) + xy(F64(right), F64(down)) * (span - 1.0) / 2.0
      drawn_at(
        pen,
        middle,
        angle: if is_warp { -pi / 2.0 } else { 0.0 },
        () => light_float(pen, span),
      )
    }
  }

  pen
}

// A float is round, and dips into shadow at each end.
fn light_float(pen: Pen, span: F64) {
  size = xy(span, thread_width)
  pen.global_composite_operation = :destination_out
  block(pen, size * -0.5, size, "#000", radius: 0.3)
  pen.global_composite_operation = :source_over
  pen.fill_style =
    blend(pen, xy(0, -0.4), xy(0, 0.4), ["#fff0", "#fff5", "#fff1", "#fff0", "#28101e28"])
  pen.fill()
  ends = ["#28101e40", "#28101e00", "#28101e00", "#28101e00", "#28101e40"]
  pen.fill_style = blend(pen, xy(-span / 2.0, 0), xy(span / 2.0, 0), ends)
  pen.fill()
}

// A double's silk thickens now and then, for a few crossings at a time.
fn has_slub(crossing: Crossing) -> Bool {
  (pass, place) = if crossing.has_warp_on_top {
    (crossing.thread + 200, crossing.row)
  } else {
    (crossing.row, crossing.thread)
  }

  crossing.showing()?.shape == :double and wobble(pass * 53 + (place + pass) / 6) > 0.8
}

// All the shadows go first, and all the shine last, so that neighbors run together.
fn draw_slubs(pen: Pen, crossings: [Crossing]) {
  for layer in 0..3 {
    for crossing in crossings {
      color = crossing.showing()?.dye.color else continue
      at = xy(F64(crossing.thread) + 0.5, F64(crossing.row) + 0.5)
      angle = if crossing.has_warp_on_top { pi / 2.0 } else { 0.0 }
      match layer {
        0 => oval(pen, at + xy(0.08, 0.1), 0.85, 0.7, "#28101e58", angle: angle)
        1 => oval(pen, at, 0.85, 0.6, color, angle: angle)
        else => oval(pen, at - xy(0.14, 0.14), 0.7, 0.17, shade(color, 0.35), angle: angle)
      }
    }
  }
}
