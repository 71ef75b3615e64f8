// A straight twig, and the geometry of where it meets other things.
import ./point { Point }

// Twigs that miss each other by no more than this still count as touching.
const slack = 9.0

pub data Twig { from: Point, to: Point }

pub fn Twig.length(self) -> F64 { @squared_length().sqrt() }

fn Twig.squared_length(self) -> F64 { @dx() * @dx() + @dy() * @dy() }

// The point that's this share of the way along.
fn Twig.along(self, share: F64) -> Point {
  Point.nearest_to(F64(@from.x) + @dx() * share, F64(@from.y) + @dy() * share)
}

fn Twig.dx(self) -> F64 { F64(@to.x) - F64(@from.x) }
fn Twig.dy(self) -> F64 { F64(@to.y) - F64(@from.y) }

// The way from its start to a point. Floats are exact at the room's size, and can't overflow.
fn Twig.way_to(self, point: Point) -> (F64, F64) {
  (F64(point.x) - F64(@from.x), F64(point.y) - F64(@from.y))
}

// How far along the twig's line it passes closest to a point, as a share of its length.
fn Twig.share_nearest(self, point: Point) -> F64 {
  (x, y) = @way_to(point)
  (x * @dx() + y * @dy()) / max(@squared_length(), 1.0)
}

pub fn Twig.distance(self, point: Point) -> F64 {
  @along(@share_nearest(point).clamp(0.0, 1.0)).distance(point)
}

pub fn Twig.crossing(self, other: Twig) -> Point? {
  determinant = @dx() * other.dy() - @dy() * other.dx()
  if determinant == 0.0 { return none }
  (x, y) = @way_to(other.from)
  point = @along((x * other.dy() - y * other.dx()) / determinant)
  if @distance(point) <= slack and other.distance(point) <= slack { point } else { none }
}

// The places where the twig passes through a circle's rim.
pub fn Twig.points_on_circle(self, center: Point, radius: F64) -> List<Point> {
  claim never panics

  (x, y) = @way_to(center)
  off_line = (x * @dy() - y * @dx()) / @length()
  if not (off_line.abs() < radius) { return [] }
  half_chord = (radius * radius - off_line * off_line).sqrt() / @length()
  middle = @share_nearest(center)
  [middle - half_chord, middle + half_chord]
    .filter(share => 0.0 <= share <= 1.0)
    .map(share => @along(share))
}
