// A corner is where twigs cross. Its anchors are where twigs pass through the ring that a
// caterpillar can reach from there.
import math { tau }
import ./point { Point }
import ./twig { Twig }

pub const reach = 48.0
pub const anchors_needed = 3

// Nine anchors would hold a third cocoon, and there's only room for two.
const most_anchors = 8

// Crossings that are closer than this make one corner, and so do anchors one anchor.
const corner_spacing = 72.0
const anchor_spacing = 7.0

// Silk can't be wrapped round across a wider gap between anchors, and lies flat.
const widest_wrap = 128.0.to_radians()

pub data Corner { at: Point, anchors: List<Point>, cocoons: Size = 0 }

// Each cocoon ties up three anchors, so only the rest are on offer.
pub fn Corner.has_enough_anchors(self) -> Bool {
  claim result == (@anchors.size - 3 * @cocoons >= 3)

  @anchors.size / anchors_needed > @cocoons
}

pub fn Corner.fits_two(self) -> Bool { @anchors.size >= 2 * anchors_needed }

pub fn Corner.is_flat(self) -> Bool {
  angles = @anchors.map(anchor => @at.angle_to(anchor)).sorted_by(angle => angle)
  var previous = (angles.last() else return true) - tau
  for angle in angles {
    if angle - previous > widest_wrap { return true }
    previous = angle
  }

  false
}

// `occupied` has an entry for each cocoon. Those corners come first, so that new twigs never move
// one that's in use.
pub fn find_corners(twigs: [Twig], occupied: [Point]) -> List<Corner> {
  var places = List<Point>()
  for place in occupied {
    if not places.has(place) { places.push(place) }
  }

  // A crossing that's short of anchors mustn't hide a good one beside it.
  crossings = find_crossings(twigs)
  for crossing in crossings.sorted_by(at => find_anchors(twigs, at).size < anchors_needed) {
    add_if_apart(edit places, crossing, corner_spacing)
  }

  places.map(at => Corner {
    at,
    anchors: find_anchors(twigs, at),
    cocoons: occupied.count(place => place == at),
  })
}

fn find_crossings(twigs: [Twig]) -> List<Point> {
  var crossings = List<Point>()
  for i, twig in twigs {
    crossings.append(twigs[..i].filter_map(earlier => twig.crossing(earlier)))
  }

  crossings
}

fn find_anchors(twigs: [Twig], corner: Point) -> List<Point> {
  var anchors = List<Point>()
  for twig in twigs {
    for point in twig.points_on_circle(corner, reach) {
      if anchors.size < most_anchors { add_if_apart(edit anchors, point, anchor_spacing) }
    }
  }

  anchors
}

fn add_if_apart(edit points: List<Point>, point: Point, spacing: F64) {
  if points.all(other => other.distance(point) >= spacing) { points.push(point) }
}

// The nearest corner with enough anchors. Of two that are as near, it's the first.
pub fn choose_corner(corners: [Corner], from: Point) -> Corner? {
  claim (result is none) == (every corner in corners { not corner.has_enough_anchors() })
  claim if result is some(chosen) { is_nearest_with_enough_anchors(chosen, corners, from) }

  corners
    .filter(corner => corner.has_enough_anchors())
    .min_by(corner => corner.at.squared_distance(from))
}

pub spec fn is_nearest_with_enough_anchors(chosen: Corner, corners: [Corner], from: Point) -> Bool {
  corners.has(chosen) and chosen.has_enough_anchors() and every other in corners {
    not other.has_enough_anchors() or squared_gap(chosen.at, from) <= squared_gap(other.at, from)
  }
}

// This is kept apart from the code's own sum, so that one slip can't change both.
spec fn squared_gap(a: Point, b: Point) -> Int {
  (a.x - b.x) * (a.x - b.x) + (a.y - b.y) * (a.y - b.y)
}
