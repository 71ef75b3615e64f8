// A straight twig, and the geometry of where it meets other things.
import ./point { Point }

// Twigs that miss each other by no more than this still count as touching.
const slack = 9.0

pub data Twig { from: Point, to: Point }

pub fn Twig.length(self) -> F64 { @from.distance(@to) }

// The point that's this share of the way along.
fn Twig.along(self, share: F64) -> Point {
  Point.nearest_to(F64(@from.x) + F64(@dx()) * share, F64(@from.y) + F64(@dy()) * share)
}

fn Twig.dx(self) -> Int { @to.x - @from.x }
fn Twig.dy(self) -> Int { @to.y - @from.y }

// How far along the twig's line it passes closest to a point, as a share of its length.
fn Twig.share_nearest(self, point: Point) -> F64 {
  projection = (point.x - @from.x) * @dx() + (point.y - @from.y) * @dy()
  F64(projection) / F64(max(@from.squared_distance(@to), 1))
}

pub fn Twig.distance(self, point: Point) -> F64 {
  @along(@share_nearest(point).clamp(0.0, 1.0)).distance(point)
}

pub fn Twig.crossing(self, other: Twig) -> Point? {
  determinant = @dx() * other.dy() - @dy() * other.dx()
  if determinant == 0 { return none }
  offset = (other.from.x - @from.x) * other.dy() - (other.from.y - @from.y) * other.dx()
  point = @along(F64(offset) / F64(determinant))
  if @distance(point) <= slack and other.distance(point) <= slack { point } else { none }
}

// The places where the twig passes through a circle's rim.
pub fn Twig.points_on_circle(self, center: Point, radius: F64) -> List<Point> {
  off_line = F64((center.x - @from.x) * @dy() - (center.y - @from.y) * @dx()) / @length()
  if not (off_line.abs() < radius) { return [] }
  half_chord = (radius * radius - off_line * off_line).sqrt() / @length()
  middle = @share_nearest(center)
  [middle - half_chord, middle + half_chord]
    .filter(share => 0.0 <= share <= 1.0)
    .map(share => @along(share))
}
