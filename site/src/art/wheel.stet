// The reel, drawing thread from a cocoon that floats over a dish of warm water.
import browser
import math { tau }
import ../rules/cocoon { Cocoon }
import ../rules/thread { dye_at, length }
import ./backdrop { draw_backdrop }
import ./brush {
  Pane, Pen, blend, dot, drawn_at, line, oval, shade, stroke, toward, trace_oval, wobble, xy,
}
import ./silk { draw_silk, point_on_eight, surface_of }

pub const reel_pane = Pane { width: 720.0, height: 360.0 }
pub const hub = xy(540, 178)

const cocoon_center = xy(180, 170)
const cocoon_scale = 2.9
const thread_guide = xy(330, 44)
const empty_radius = 38.0
const full_radius = 128.0

// `turn` is how far the reel has been turned, in radians.
pub fn draw_reeling(pen: Pen, cocoon: Cocoon, turn: F64) {
  draw_backdrop(pen, reel_pane)
  draw_dish(pen)
  surface = surface_of(cocoon)
  bobbing = cocoon_center + xy(0, 3.0 * (turn * 3.0).sin()) - surface.center * cocoon_scale
  drawn_at(pen, bobbing, scale: cocoon_scale, () => draw_silk(pen, cocoon, surface))
  draw_stand(pen)
  radius = draw_reel(pen, cocoon, turn)

  next = cocoon.eights.get(cocoon.unwound) else return
  loose_end = bobbing + point_on_eight(cocoon, surface, cocoon.unwound, turn) * cocoon_scale
  line(pen, loose_end, thread_guide, 1.6, next.dye.color)
  line(pen, thread_guide, hub + xy(0.2, -0.86) * radius, 1.6, next.dye.color)
}

fn draw_dish(pen: Pen) {
  oval(pen, xy(180, 312), 128, 30, "#6f9d95")
  oval(pen, xy(180, 298), 146, 26, "#bfddd0")
  oval(pen, xy(180, 299), 134, 19, "#5d93a3")
  for size in [0.4, 0.7] {
    trace_oval(pen, xy(180, 299), 134.0 * size, 19.0 * size)
    stroke(pen, 1, "#ffffff40")
  }
}

fn draw_stand(pen: Pen) {
  for foot in [-70.0, 70.0] { line(pen, hub, xy(hub.x + foot, 338), 12, "#6b4a30") }
  line(pen, xy(hub.x - 100.0, 340), xy(hub.x + 100.0, 340), 12, "#7d5838")
  line(pen, xy(thread_guide.x, 0), thread_guide - xy(0, 10), 2, "#c9a266")
  trace_oval(pen, thread_guide - xy(0, 3), 7, 7)
  stroke(pen, 2.5, "#e4c283")
}

// The thread builds up from the hub outward. This returns the radius that it has reached.
fn draw_reel(pen: Pen, cocoon: Cocoon, turn: F64) -> F64 {
  for spoke in 0..6 {
    tip = hub + toward(turn + tau * F64(spoke) / 6.0) * (full_radius + 16.0)
    line(pen, hub, tip, 9, "#c0935f")
    dot(pen, tip, 7, "#e4c283")
  }

  trace_round_spokes(pen, turn, empty_radius - 3.0)
  stroke(pen, 5, "#8c6240")
  stripes = cocoon.skein().stripes
  meters_per_unit = F64(length(cocoon.eights)) / (full_radius - empty_radius)
  var radius = empty_radius
  while dye_at(stripes, (radius - empty_radius) * meters_per_unit) is some(dye) {
    trace_round_spokes(pen, turn, radius)
    stroke(pen, 1.6, shade(dye.color, 0.22 * wobble((radius * 4.0).to_int_clamped())))
    radius += 0.75
  }

  draw_crank(pen, turn)
  radius
}

fn trace_round_spokes(pen: Pen, turn: F64, radius: F64) {
  pen.begin_path()
  for spoke in 0..=6 {
    bend = hub + toward(turn + tau * F64(spoke) / 6.0) * radius
    pen.line_to(bend.x, bend.y)
  }
}

fn draw_crank(pen: Pen, turn: F64) {
  handle = hub + toward(turn + 0.5) * 78.0
  line(pen, hub, handle, 7, "#5b3f2e")
  dot(pen, hub, 17, "#8c6240")
  dot(pen, hub, 6, "#e4c283")
  dot(pen, handle, 14, "#5b3f2e")
  dot(pen, handle, 11, "#a8366c")
  dot(pen, handle - xy(3, 4), 3, "#ffffff70")
}
