// Upright rectangles, and finding room for one among others.
import ./brush { Pane, Vector, xy }

// The space that's left between two.
const margin = 3.0

pub data Patch { center: Vector, half: Vector }

pub fn Patch.contains(self, at: Vector) -> Bool {
  (at.x - @center.x).abs() <= @half.x and (at.y - @center.y).abs() <= @half.y
}

// The nearest place for its center, no farther than `within`, that leaves it inside the pane and
// off all of the others. Each way, that's either where it is or just past the edge of one of them.
pub fn Patch.nearest_room(self, others: [Patch], pane: Pane, within: F64) -> Vector? {
  (low, high) = (xy(pane.left, 0) + @half, xy(pane.left + pane.width, pane.height) - @half)
  var in_the_way = List<(Span, Span)>()
  for other in others {
    if (other.center.y - @center.y).abs() > other.half.y + @half.y + margin + within { continue }
    if (other.center.x - @center.x).abs() > other.half.x + @half.x + margin + within { continue }
    in_the_way.push(
      (Span(other.center.x, other.half.x + @half.x), Span(other.center.y, other.half.y + @half.y))
    )
  }

  var best: Vector? = none, shortest = within
  for x in stops(@center.x, in_the_way.map(spans => spans.0), low.x, high.x) {
    if (x - @center.x).abs() > shortest { break }
    down = in_the_way.filter(spans => spans.0.contains(x)).map(spans => spans.1)
    y = stops(@center.y, down, low.y, high.y)
        .first_where(stop => not down.any(span => span.contains(stop)))
      else continue
    distance = (xy(x, y) - @center).length()
    if distance <= shortest { (best, shortest) = (xy(x, y), distance) }
  }

  best
}

// The stretch of one axis in which a center would be too close to another patch.
data Span { from: F64, to: F64 }

fn Span.new(middle: F64, half: F64) -> Span {
  Span { from: middle - half - margin, to: middle + half + margin }
}

fn Span.contains(self, at: F64) -> Bool { @from < at < @to }

// The places on one axis that are worth trying, the nearest first.
fn stops(wanted: F64, spans: [Span], low: F64, high: F64) -> List<F64> {
  var places: List<F64> = [wanted.clamp(low, high)]
  for span in spans { places.extend([span.from, span.to]) }
  places.filter(at => low <= at <= high).sorted_by(at => (at - wanted).abs())
}
