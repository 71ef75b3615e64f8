import random
import ./twig { do_cross, random_twig }

fn twig(x1: Int, y1: Int, x2: Int, y2: Int) -> Twig {
  Twig { from: Point { x: x1, y: y1 }, to: Point { x: x2, y: y2 } }
}

const middle = Point { x: 100, y: 100 }
const across = twig(20, 100, 180, 100)
const upright = twig(100, 20, 100, 180)
const slanted = twig(40, 40, 160, 160)

fn only_corner(twigs: [Twig], occupied: [Point] = []) -> Corner {
  [corner] = find_corners(twigs, occupied) else panic("there should be one corner")
  corner
}

test "a cross has an anchor on each arm, and wraps round" {
  corner = only_corner([across, upright])
  expect corner.at == middle and corner.has_enough_anchors() and not corner.is_flat()
  expect corner.anchors.map(p => (p.x, p.y)) == [(52, 100), (148, 100), (100, 52), (100, 148)]
}

test "a narrow cross lies flat" {
  corner = only_corner([across, twig(20, 70, 180, 130)])
  expect corner.anchors.size == 4 and corner.is_flat()
}

test "a T has just enough anchors, even if it doesn't quite touch" {
  corner = only_corner([across, twig(100, 106, 100, 180)])
  expect corner.anchors.size == 3 and corner.has_enough_anchors() and corner.is_flat()
}

test "an L has too few anchors" {
  corner = only_corner([twig(100, 100, 180, 100), twig(100, 100, 100, 180)])
  expect corner.anchors.size == 2 and not corner.has_enough_anchors()
}

test "twigs that don't meet make no corner" {
  expect find_corners([across, twig(20, 120, 180, 120), twig(100, 135, 100, 200)], []).is_empty()
}

test "a twig that's laid twice adds no anchors" {
  expect only_corner([across, upright, across]).anchors.size == 4
}

test "an L doesn't hide a cross that's built beside it" {
  bend = [twig(150, 150, 230, 150), twig(150, 150, 150, 230)]
  expect only_corner(bend[..] + [across, upright]).at == middle
}

test "a cross holds one cocoon, and a star two" {
  expect not only_corner([across, upright], occupied: [middle]).has_enough_anchors()
  star = [across, upright, slanted]
  expect only_corner(star, occupied: [middle]).has_enough_anchors()
  expect not only_corner(star, occupied: [middle, middle]).has_enough_anchors()
}

test "no number of twigs makes room for a third" {
  thicket = [across, upright, slanted, twig(40, 160, 160, 40), twig(20, 70, 180, 130)]
  expect not only_corner(thicket, occupied: [middle, middle]).has_enough_anchors()
}

test "a caterpillar passes a nearer corner that has too few anchors" {
  bend = [twig(300, 100, 380, 100), twig(300, 100, 300, 180)]
  far_cross = [twig(520, 100, 680, 100), twig(600, 20, 600, 180)]
  corners = find_corners(far_cross[..] + bend + [across, upright], [])
  expect choose_corner(corners, Point { x: 310, y: 300 })?.at == middle
  expect choose_corner(corners, Point { x: 360, y: 300 })?.at == Point { x: 600, y: 100 }
}

test "every anchor is on a twig, at the edge of reach" (ends: List<(u8, u8, u8, u8)>) {
  twigs = ends[..min(ends.size, 12)].map(((a, b, c, d)) => twig(a, b, c, d))
  for corner in find_corners(twigs, []) {
    expect twigs.count(one => one.distance(corner.at) <= 10.0) >= 2
    for anchor in corner.anchors {
      expect anchor.distance(corner.at).is_near(reach, 1.0)
      expect twigs.any(one => one.distance(anchor) <= 1.5)
    }
  }
}

test "no crossing is overlooked, and none with enough anchors is hidden by a poorer one" (
  seed: u32,
) {
  var rng = random.new(seed), twigs = List<Twig>()
  for _ in 0..2 + rng.below(7) { twigs.push(random_twig(edit rng)) }
  corners = find_corners(twigs, [])
  for i, later in twigs {
    for earlier in twigs[..i].filter(other => do_cross(later, other)) {
      at = later.crossing(earlier) else panic("they cross")
      near = corners.filter(corner => corner.at.distance(at) < 72.0)
      expect not near.is_empty()
      if find_anchors(twigs, at).size >= 3 {
        expect near.any(corner => corner.has_enough_anchors())
      }
    }
  }
}

test "a corner is flat just if it has a gap of more than 128 degrees, whichever way that faces" {
  for start in 0..360 by 5 {
    for gap in [127, 129] {
      anchors = [start + 240, start, start + gap].map(degrees => {
        angle = F64(degrees).to_radians()
        Point.nearest_to(100.0 + 480.0 * angle.cos(), 100.0 + 480.0 * angle.sin())
      })

      expect Corner { at: middle, anchors }.is_flat() == (gap == 129)
    }
  }
}
