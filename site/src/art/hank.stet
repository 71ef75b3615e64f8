// A skein, twisted into a hank. Its stripes run from left to right, each as wide as it is long.
import browser
import math { pi }
import ../rules/stock { Stock }
import ../rules/thread { Stretch, length }
import ./backdrop { draw_backdrop, draw_caption }
import ./brush { Pane, Pen, Vector, blend, drawn_at, oval, wobble, xy }

pub const hank_pane = Pane { width: 720.0, height: 360.0 }

const left = 50.0
const right = 670.0
const middle = 165.0
const fiber_count = 56

// The more thread is left, the plumper the hank. A double's is lumpy, as real double silk is.
data Twist { crossings: Int, plumpness: F64, lumpiness: F64 }

fn twist_of(stock: Stock) -> Twist {
  (skein, whole) = (stock.skein, F64(length(stock.skein.stripes)))

  // One that's used up is still a wisp, which shows its stripes.
  thinning = if stock.is_whole() { 1.0 } else { 0.2 + 0.7 * F64(stock.left) / whole }
  Twist {
    crossings: if skein.shape == :sheet { 4 } else { 6 },
    plumpness: (18.0 + whole / 45.0) * thinning,
    lumpiness: if skein.shape == :double { 1.0 } else { 0.0 },
  }
}

pub fn draw_hank(pen: Pen, stock: Stock, caption: Str = "") {
  draw_backdrop(pen, hank_pane)
  for i in 0..6 {
    oval(pen, xy(360, 272), 300.0 - 24.0 * F64(i), 16.0 - 2.0 * F64(i), "#0a0e2214")
  }

  twist = twist_of(stock)
  dyes = stripe_paint(pen, stock.skein.stripes)

  // Two plies cross again and again. The one that passes behind is drawn first.
  for direction in [-1.0, 1.0] {
    for crossing in 0..=twist.crossings { draw_ply(pen, twist, crossing, direction, dyes) }
  }

  draw_caption(pen, hank_pane, caption, font_size: 22, baseline: 328)
}

fn stripe_paint(pen: Pen, stripes: [Stretch]) -> CanvasGradient {
  paint = pen.create_linear_gradient(left, 0, right, 0)
  total = F64(length(stripes))
  var done = 0
  for stripe in stripes {
    paint.add_color_stop(F64(done) / total, stripe.dye.color)
    done += stripe.meters
    paint.add_color_stop(F64(done) / total, stripe.dye.color)
  }

  paint
}

// One ply, on its way from one side of the hank to the other.
fn draw_ply(pen: Pen, twist: Twist, crossing: Int, direction: F64, dyes: CanvasGradient) {
  for fiber in 0..fiber_count {
    across = 2.0 * F64(fiber) / F64(fiber_count - 1) - 1.0
    seed = fiber + fiber_count * crossing
    pen.begin_path()
    for step in -8..=8 {
      point =
        fiber_point(twist, F64(crossing) + F64(step) / 16.0 * 1.01, crossing, direction, across)
      pen.line_to(point.x, point.y)
    }

    // Each fiber's dye is shifted a little, which feathers the edges of the stripes.
    pen.line_width = twist.plumpness / 20.0
    pen.stroke_style = dyes
    drawn_at(pen, xy(9.0 * wobble(seed), 0), () => pen.stroke())
    pen.stroke_style = sheen(pen, twist, crossing, direction, across, wobble(fiber))
    pen.stroke()
  }
}

// `phase` counts crossings from the left end, and `across` goes from -1 to 1 over the ply.
fn fiber_point(twist: Twist, phase: F64, crossing: Int, direction: F64, across: F64) -> Vector {
  share = (phase / F64(twist.crossings)).clamp(0.0, 1.0)
  taper = max(1.0 - (2.0 * share - 1.0).powi(10), 0.0).sqrt()
  lump = 1.0 + twist.lumpiness * 0.14 * (share * 41.0).sin() * (share * 17.0).cos()
  swing = direction * (pi * (phase - F64(crossing))).sin()
  xy(left + (right - left) * share, middle + twist.plumpness * taper * (swing + across * lump))
}

// A ply is bright where it crosses in front, and dark along its edges and where it passes behind.
fn sheen(
  pen: Pen,
  twist: Twist,
  crossing: Int,
  direction: F64,
  across: F64,
  grain: F64,
) -> CanvasGradient {
  roundness = 0.2 - 0.4 * (across + 0.25).powi(2) + 0.12 * grain
  lights = [-0.12, 0.14 * direction - 0.5 * max(-direction, 0.0), -0.12].map(lift => {
    amount = roundness + lift
    if amount > 0.0 { "rgb(255 255 255 / {amount})" } else { "rgb(30 10 35 / {-amount})" }
  })

  pitch = (right - left) / F64(twist.crossings)
  center = left + pitch * F64(crossing)
  blend(pen, xy(center - pitch / 2.0, 0), xy(center + pitch / 2.0, 0), lights.map(text => text[..]))
}
