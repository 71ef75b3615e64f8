// A caterpillar, whose body trails after its head and shows the colors that it has eaten.
import browser
import ../rules/silkworm { Silkworm }
import ./brush { Pen, Vector, dot, drawn_at, line, oval, place, shade, shortest_turn, toward, xy }
import ./seat { Seat, seat_of }

const segment_count = 12
const sharpest_bend = 0.36

// The rules only know where the head is. This is the rest, from the neck to the tail.
pub data Body { head: Vector, angles: List<F64>, radius: F64 }

fn full_radius(worm: Silkworm) -> F64 { 4.2 + 1.35 * F64(worm.molts) + 0.1 * F64(worm.eaten) }

pub fn Body.resting(worm: Silkworm) -> Body {
  start = 0.5 + 2.4 * F64(Int(worm.name.family))
  angles = List.filled_by(segment_count, i => start + 0.17 * F64(i))
  Body { head: head_goal(worm), angles, radius: full_radius(worm) }
}

fn Body.spacing(self) -> F64 { @radius * 0.78 }

pub fn Body.joints(self) -> List<Vector> {
  var joints: List<Vector> = [@head]
  for i, angle in @angles { joints.push(joints[i] + toward(angle) * @spacing()) }
  joints
}

pub fn Body.distance(self, at: Vector) -> F64 {
  @joints().map(joint => (joint - at).length()).min() else panic("a body has a head")
}

// Just above the middle of its back, and just below.
pub fn Body.top_and_bottom(self) -> (Vector, Vector) {
  joints = @joints()
  (x, ys) = (joints[segment_count / 3].x, joints.map(joint => joint.y))
  (xy(x, (ys.min() else @head.y) - @radius), xy(x, (ys.max() else @head.y) + @radius))
}

fn head_goal(worm: Silkworm) -> Vector {
  // An egg has no head, so this is its mother's, on her way out of the picture.
  if worm.stage == :egg {
    return place(worm.at) + xy(4, -15) * F64(min(worm.timer, 60))
  }

  place(worm.at)
}

// Catches up smoothly with where the rules have the silkworm. `now` and `elapsed` are in seconds.
pub fn Body.follow(edit self, worm: Silkworm, seats: [Seat], now: F64, elapsed: F64) {
  ease = 1.0 - (-7.0 * elapsed).exp()
  if (head_goal(worm) - @head).length() > 120.0 or @radius > full_radius(worm) + 1.0 {
    self = Body.resting(worm)
  } else if worm.stage == :spinning and worm.cocoon is some(cocoon) {
    @curl_up(seat_of(seats, cocoon).middle(), now, ease)
  } else {
    @crawl(worm, ease)
  }
}

// It tumbles slowly inside its cocoon, while its head sways in a figure eight.
fn Body.curl_up(edit self, middle: Vector, now: F64, ease: F64) {
  tumble = 0.6 * now
  sway = xy(10.0 * (5.0 * now).sin(), 5.0 * (10.0 * now).sin()).turned(tumble)
  @head = @head.mix(middle + xy(0, -14).turned(tumble) + sway, ease)
  @radius += (7.0 - @radius) * ease
  for i in 0..segment_count {
    @angles[i] += shortest_turn(tumble + sharpest_bend * F64(i) - @angles[i]) * ease
  }
}

// Each segment is dragged after the one in front.
fn Body.crawl(edit self, worm: Silkworm, ease: F64) {
  before = @joints()
  @head = @head.mix(head_goal(worm), ease)
  @radius += (full_radius(worm) - @radius) * ease
  var leader = @head
  for i in 0..segment_count {
    wanted = (before[i + 1] - leader).angle()
    ahead = if i == 0 { wanted } else { @angles[i - 1] }
    @angles[i] = ahead + shortest_turn(wanted - ahead).clamp(-sharpest_bend, sharpest_bend)
    leader += toward(@angles[i]) * @spacing()
  }
}

pub fn draw_caterpillar(pen: Pen, worm: Silkworm, body: Body, seconds: F64) {
  joints = body.joints()
  radii = List.filled_by(joints.size, i => body.radius * girth(worm, i, seconds))
  for i, joint in joints { dot(pen, joint + xy(1.5, 3), radii[i], "#2a180c28") }
  for i in 2..11 {
    foot = toward(body.angles[i] + 1.57) * (radii[i] + 0.8)
    if i != 4 and i != 5 {
      line(pen, joints[i] - foot, joints[i] + foot, body.radius * 0.3, "#c9b694")
    }
  }

  for i in reverse 1..joints.size { dot(pen, joints[i], radii[i] + 0.7, "#5d4a36") }
  for i in reverse 1..joints.size { draw_segment(pen, worm, i, joints[i], radii[i]) }
  is_chewing = worm.nibbled() > 0.0
  nod = if is_chewing { 0.4 * (seconds * 9.0).sin() } else { 0.15 * (seconds * 1.7).sin() }
  drawn_at(pen, body.head, angle: body.angles[0] + nod, scale: body.radius / 10.0, () => {
    draw_head(pen, is_asleep: worm.stage == :molting)
  })
}

// It tapers to the tail, and a ripple runs along it unless it's asleep.
fn girth(worm: Silkworm, segment: Int, seconds: F64) -> F64 {
  taper = 1.0 - 0.4 * (F64(segment) / F64(segment_count)).powi(4)
  if worm.stage == :molting { return taper }
  taper * (1.0 + 0.05 * (seconds * 5.0 + F64(segment) * 0.9).sin())
}

fn draw_segment(pen: Pen, worm: Silkworm, segment: Int, center: Vector, radius: F64) {
  skin = skin_color(worm, segment)
  dot(pen, center, radius, shade(skin, -0.14))
  dot(pen, center - xy(0.06, 0.1) * radius, radius * 0.86, skin)
  if worm.molts == 0 { return }

  // The first meal shows at the tail, and the latest behind the head.
  meal = worm.meals[(segment_count - segment) * (worm.eaten - 1) / (segment_count - 1)]
  if meal.dye != :plain { dot(pen, center, radius * 0.66, shade(meal.dye.color, 0.2)) }
  dot(pen, center - xy(0.25, 0.4) * radius, radius * 0.2, "#ffffff90")
}

fn skin_color(worm: Silkworm, segment: Int) -> Str {
  // The old skin is pushed off toward the tail.
  if worm.stage == :molting and segment * 3 > worm.timer { return "#cdb98e" }
  if worm.molts == 0 and worm.stage != :molting { return "#4b4038" }
  if worm.stage is :eating | :molting { "#f8f5ec" } else { "#fbe9b7" }
}

// The face looks left.
fn draw_head(pen: Pen, is_asleep: Bool = false) {
  oval(pen, xy(0, 0), 9.7, 10.2, "#5d4a36")
  oval(pen, xy(0, 0), 9, 9.5, "#f3e7d0")
  oval(pen, xy(-8.5, 0), 3, 3.6, "#b08a5e")
  for side in [-1.0, 1.0] {
    dot(pen, xy(0, side * 7.0), 2, "#f0a9a080")
    oval(pen, xy(-3.5, side * 4.4), if is_asleep { 0.6 } else { 1.9 }, 1.9, "#33261d")
    if not is_asleep { dot(pen, xy(-4.0, side * 4.4 - 0.6), 0.6, "#ffffff") }
  }
}
