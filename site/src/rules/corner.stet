// A corner is where twigs cross. Its anchors are where twigs pass through the ring that a
// caterpillar can reach from there.
import math { tau }
import ./point { Point }
import ./twig { Twig }

part proofs/corner

pub const reach = 48.0
pub const anchors_needed = 3

// Nine anchors would hold a third cocoon, and there's only room for two.
const most_anchors = 8

// Crossings that are closer than this make one corner, and so do anchors one anchor.
const corner_spacing = 72
const anchor_spacing = 7

// Silk can't be wrapped round across a wider gap between anchors, and lies flat.
const widest_wrap = 128.0.to_radians()

pub data Corner { at: Point, anchors: List<Point>, cocoons: Size = 0 }

// Each cocoon ties up three anchors, so only the rest are free.
pub fn Corner.has_enough_anchors(self) -> Bool {
  claim result == (@anchors.size - 3 * @cocoons >= 3)

  @anchors.size / anchors_needed > @cocoons
}

pub fn Corner.fits_two(self) -> Bool { @anchors.size >= 2 * anchors_needed }

pub fn Corner.is_flat(self) -> Bool {
  angles = @anchors.map(anchor => @at.angle_to(anchor)).sorted_by(angle => angle)
  var previous = (angles.last() else return true) - tau
  for angle in angles {
    if angle - previous > widest_wrap { return true }
    previous = angle
  }

  false
}

// `occupied` has an entry for each cocoon. Those corners come first, so that new twigs never move
// one that's in use.
pub fn find_corners(twigs: [Twig], occupied: [Point]) -> List<Corner> {
  // Every corner that's in use is found, no corner is found twice, and each knows its cocoons.
  claim every place in occupied {
    any corner in result { corner.at == place }
  }

  claim result.all_distinct(corner => corner.at)
  claim every corner in result {
    corner.cocoons == occupied.count(place => place == corner.at)
  }

  claim every corner in result {
    corner.anchors == anchors_at(twigs, corner.at) and corner.anchors.size <= 8
  }

  claim every at: Point {
    is_corner(at, twigs, occupied) == any corner in result { corner.at == at }
  }

  var places = List<Point>()
  for place in occupied {
    if not places.has(place) { places.push(place) }
  }

  crossings = best_crossings_first(twigs)
  for i, crossing in crossings {
    invariant places.all_distinct(place => place)
    invariant every at: Point {
      places.has(at) == spread_out(occupied, crossings[..i], 72).has(at)
    }

    prove is_apart(crossing, places, 72)
      == is_apart(crossing, spread_out(occupied, crossings[..i], 72), 72)
    add_if_apart(edit places, crossing, corner_spacing)
  }

  places.map(at => Corner {
    at,
    anchors: find_anchors(twigs, at),
    cocoons: occupied.count(place => place == at),
  })
}

// A crossing that's short of anchors mustn't hide a good one beside it.
fn best_crossings_first(twigs: [Twig]) -> List<Point> {
  find_crossings(twigs).sorted_by(at => find_anchors(twigs, at).size < anchors_needed)
}

fn find_crossings(twigs: [Twig]) -> List<Point> {
  var crossings = List<Point>()
  for i, twig in twigs {
    crossings.append(twigs[..i].filter_map(earlier => twig.crossing(earlier)))
  }

  crossings
}

fn find_anchors(twigs: [Twig], corner: Point) -> List<Point> {
  claim result == anchors_at(twigs, corner)

  var anchors = List<Point>()
  for i, twig in twigs {
    invariant anchors == anchors_at(twigs[..i], corner)

    for j, point in twig.points_on_circle(corner, reach) {
      invariant anchors == first_eight(
        spread_out(anchors_at(twigs[..i], corner), ring_points(twig, corner)[..j], 7)
      )

      if anchors.size < most_anchors { add_if_apart(edit anchors, point, anchor_spacing) }
    }
  }

  anchors
}

fn add_if_apart(edit points: List<Point>, point: Point, spacing: Int) {
  claim points
    == if is_apart(point, old points, spacing) { old points + [point] } else { old points }

  if points.all(other => other.squared_distance(point) >= spacing * spacing) { points.push(point) }
}

// A corner is a place that's in use, or a crossing that's apart from those and from better ones.
pub spec fn is_corner(at: Point, twigs: [Twig], occupied: [Point]) -> Bool {
  spread_out(occupied, best_crossings_first(twigs), 72).has(at)
}

// The first eight places where the twigs, in the order that they went up, pass through the ring.
pub spec fn anchors_at(twigs: [Twig], corner: Point) -> [Point] {
  claim result.size <= 8
  claim every i, anchor in result { is_apart(anchor, result[..i], 7) }
  claim every anchor in result {
    any twig in twigs { ring_points(twig, corner).has(anchor) }
  }

  last = twigs.last() else return []
  first_eight(spread_out(anchors_at(twigs[..twigs.size - 1], corner), ring_points(last, corner), 7))
}

// Every anchor that the corner had when it was found is still there, among any newer ones.
pub spec fn Corner.is_standing(self, twigs: [Twig]) -> Bool {
  @anchors.is_prefix_of(anchors_at(twigs, @at))
}

pub spec fn Corner.hangs_on(self, twig: Twig) -> Bool {
  any point in ring_points(twig, @at) { @anchors.has(point) }
}

spec fn first_eight(points: [Point]) -> [Point] { points[..min(points.size, 8)] }

spec fn ring_points(twig: Twig, corner: Point) -> [Point] { twig.points_on_circle(corner, 48.0) }

// Those that are kept already, and then each candidate that's apart from all that came before it.
spec fn spread_out(kept: [Point], candidates: [Point], spacing: Int) -> [Point] {
  claim kept.is_prefix_of(result)
  claim every i in kept.size..result.size {
    candidates.has(result[i]) and is_apart(result[i], result[..i], spacing)
  }

  last = candidates.last() else return kept
  earlier = spread_out(kept, candidates[..candidates.size - 1], spacing)
  if is_apart(last, earlier, spacing) { earlier + [last] } else { earlier }
}

spec fn is_apart(point: Point, others: [Point], spacing: Int) -> Bool {
  every other in others { squared_gap(other, point) >= spacing * spacing }
}

// The nearest corner with enough anchors. Of two that are as near, it's the first.
pub fn choose_corner(corners: [Corner], from: Point) -> Corner? {
  claim (result is none) == (every corner in corners { not corner.has_enough_anchors() })
  claim if result is some(chosen) { is_nearest_with_enough_anchors(chosen, corners, from) }

  corners
    .filter(corner => corner.has_enough_anchors())
    .min_by(corner => corner.at.squared_distance(from))
}

pub spec fn is_nearest_with_enough_anchors(chosen: Corner, corners: [Corner], from: Point) -> Bool {
  corners.has(chosen) and chosen.has_enough_anchors() and every other in corners {
    not other.has_enough_anchors() or squared_gap(chosen.at, from) <= squared_gap(other.at, from)
  }
}

// This is kept apart from the code's own sum, so that one slip can't change both.
pub spec fn squared_gap(a: Point, b: Point) -> Int {
  (a.x - b.x) * (a.x - b.x) + (a.y - b.y) * (a.y - b.y)
}
