// A cocoon, drawn from its record: one figure eight for each that was spun and is still there.
import browser
import math { pi, tau }
import ../rules/cocoon { Cocoon }
import ../rules/silkworm { eights_per_leaf, lifetime_eights }
import ./brush {
  Pen, Vector, blend, curve, is_in_outline, place, shade, stroke, toward, wobble, xy,
}

// The surface that the silk lies on, relative to its corner. A place on it is given from -1 to 1
// each way, and the spinner works along it from left to right.
pub data Surface {
  center: Vector,
  angle: F64,
  half: Vector,
  is_flat: Bool,
  // The direction away from the cocoon that it lies beside, if there is one.
  outward: Vector? = none,
}

// How a cocoon lies while it has its corner to itself. It leaves room if the corner had any.
pub fn surface_of(cocoon: Cocoon) -> Surface {
  corner = cocoon.corner
  anchors = anchors_of(cocoon)
  side = if corner.cocoons > 0 { 1.0 } else if corner.fits_two() { -1.0 } else { 0.0 }
  if not corner.is_flat() {
    angle = 0.5 * wobble(corner.at.x + corner.at.y) + 0.45 * F64(corner.cocoons)
    return Surface { center: xy(3, 15) * side, angle, half: xy(44, 28), is_flat: false }
  }

  // A sheet is stretched along the way that its anchors are most spread out.
  var middle = Vector {}, spread = Vector {}, half = xy(30, 24)
  for anchor in anchors {
    middle += anchor / F64(anchors.size)
    spread += toward(2.0 * anchor.angle())
  }

  angle = spread.angle() / 2.0
  for anchor in anchors {
    offset = (anchor - middle).turned(-angle)
    half = xy(max(half.x, offset.x.abs() + 4.0), max(half.y, offset.y.abs()))
  }

  Surface { center: middle + xy(0, 9) * side, angle, half, is_flat: true }
}

fn anchors_of(cocoon: Cocoon) -> List<Vector> {
  cocoon.corner.anchors.map(anchor => place(anchor) - place(cocoon.corner.at))
}

// A round cocoon curves away at its edges, and a sheet sags between its anchors.
pub fn Surface.at(self, spot: Vector) -> Vector {
  (along, across) = (spot.x.clamp(-1.0, 1.0), spot.y.clamp(-1.0, 1.0))
  point = if @is_flat {
    xy(along * (0.92 + 0.08 * across * across), across * (0.8 + 0.2 * along * along))
  } else {
    x = 0.5 * along + 0.5 * (along * pi / 2.0).sin()
    xy(x, (across * pi / 2.0).sin() * max(1.0 - x * x, 0.0).pow(0.42))
  }

  @center + xy(point.x * @half.x, point.y * @half.y).turned(@angle)
}

fn along(index: Int) -> F64 { 2.0 * F64(index) / F64(lifetime_eights) - 1.0 }

// The second spinner of a double keeps catching its thread on the first's cocoon.
fn is_stray(cocoon: Cocoon, index: Int) -> Bool {
  cocoon.shape == :double and cocoon.corner.cocoons > 0 and index % 9 == 0
}

// A point on one of the eights, where `phase` goes once round it from 0 to 1.
pub fn point_on_eight(cocoon: Cocoon, surface: Surface, index: Int, phase: F64) -> Vector {
  family = cocoon.spinner.family
  size = 0.115 * F64(cocoon.eights[index].meters)
  figure = xy((tau * phase).sin(), (2.0 * tau * phase).sin() * F64(family.width) / 200.0) * size
  offset = figure.turned(F64(family.turn * index + 45).to_radians())

  // Steps of the golden ratio spread the eights evenly across.
  across = (F64(index) * 0.618).floor_mod(1.0) * 1.8 - 0.9
  point = surface.at(xy(along(index) + 0.42 * offset.x, across + offset.y))

  if is_stray(cocoon, index) {
    away = surface.outward else xy(0, 1)
    point + (xy(away.y, -away.x) * 9.0 * wobble(index) - away * 19.0) * (1.0 + (tau * phase).sin())
  } else {
    point
  }
}

// The threads that tie it to its anchors, with the corner at the origin.
pub fn draw_moorings(pen: Pen, cocoon: Cocoon, center: Vector) {
  first = cocoon.eights.first() else return
  anchors = anchors_of(cocoon).sorted_by(anchor => anchor.angle())
  for i, anchor in anchors {
    next = anchors[(i + 1) % anchors.size]
    for strand in 0..min(cocoon.eights.size / 3, 4) {
      slack = anchor.mix(next, 0.5).mix(center, 0.12 + 0.16 * F64(strand))
      curve(pen, anchor, slack, next, 0.5, "{first.dye.color}70")
    }
  }
}

// The corner is at the origin. What comes off first is drawn on top.
pub fn draw_silk(pen: Pen, cocoon: Cocoon, surface: Surface) {
  var stripes = List<(Int, Int)>()
  for start in reverse 0..cocoon.eights.size.ceil_div(eights_per_leaf) {
    from = max(start * eights_per_leaf, cocoon.unwound)
    to = min((start + 1) * eights_per_leaf, cocoon.eights.size)
    if from < to { stripes.push((from, to)) }
  }

  for (from, to) in stripes { draw_lining(pen, cocoon, surface, from, to) }
  for (from, to) in stripes { draw_eights(pen, cocoon, surface, from, to) }
}

// This stands for the thread that's too fine to draw. It thickens until the spinner is hidden.
fn draw_lining(pen: Pen, cocoon: Cocoon, surface: Surface, from: Int, to: Int) {
  pen.save()
  pen.begin_path()
  for point in outline(surface, from, to, 4) { pen.line_to(point.x, point.y) }
  thickness = F64(cocoon.eights.size) / F64(lifetime_eights)
  pen.global_alpha = thickness * (if surface.is_flat { 0.5 } else { 1.0 })
  pen.fill_style = lit(pen, surface, cocoon.eights[from].dye.color, -0.12)
  pen.fill()
  pen.restore()
}

// The edge of the part that these eights make, in `steps` along each side.
fn outline(surface: Surface, from: Int, to: Int, steps: Int) -> List<Vector> {
  (left, right) = (along(from), along(to) + 0.01)
  places = List.filled_by(steps + 1, i => left + (right - left) * F64(i) / F64(steps))
  places.map(x => surface.at(xy(x, -1))) + places.reversed().map(x => surface.at(xy(x, 1)))
}

// Whether a point is on the part that has been spun and not unwound. The corner is at the origin.
pub fn has_silk_at(cocoon: Cocoon, surface: Surface, point: Vector) -> Bool {
  if cocoon.eights.is_empty() { return false }
  is_in_outline(outline(surface, cocoon.unwound, cocoon.eights.size, 24), point)
}

// About how far a point outside it is from its edge, or from a thread that has strayed past that.
pub fn distance_to_silk(cocoon: Cocoon, surface: Surface, point: Vector) -> F64 {
  var fringe = outline(surface, cocoon.unwound, cocoon.eights.size, 24)
  for index in cocoon.unwound..cocoon.eights.size {
    if not is_stray(cocoon, index) { continue }
    for step in 0..16 {
      fringe.push(point_on_eight(cocoon, surface, index, F64(step) / 16.0))
    }
  }

  fringe.map(other => (other - point).length()).min() else panic("an outline has points")
}

fn draw_eights(pen: Pen, cocoon: Cocoon, surface: Surface, from: Int, to: Int) {
  color = cocoon.eights[from].dye.color
  pen.begin_path()
  for index in from..to { trace_eight(pen, cocoon, surface, index) }
  stroke(pen, 1.0, "#2a102020")
  pen.line_width = 0.5
  pen.stroke_style = lit(pen, surface, color, 0.14)
  pen.stroke()
}

fn trace_eight(pen: Pen, cocoon: Cocoon, surface: Surface, index: Int) {
  points = List.filled_by(8, i => point_on_eight(cocoon, surface, index, (F64(i) + 0.5) / 8.0))
  start = points[7].mix(points[0], 0.5)
  pen.move_to(start.x, start.y)
  for i, point in points {
    end = point.mix(points[(i + 1) % 8], 0.5)
    pen.quadratic_curve_to(point.x, point.y, end.x, end.y)
  }
}

// The light comes from above.
fn lit(pen: Pen, surface: Surface, color: Str, lift: F64) -> CanvasGradient {
  depth = if surface.is_flat { 0.3 } else { 1.0 }
  colors = [0.05, 0.4, 0.05, -0.15, -0.5].map(amount => shade(color, lift + depth * amount))
  down = xy(0, surface.half.y).turned(surface.angle)
  blend(pen, surface.center - down, surface.center + down, colors.map(text => text[..]))
}
