// The proofs take this geometry as it comes, so it's compared here with slower, plainer ways.
import random { Rng }

fn twig_of(x1: Int, y1: Int, x2: Int, y2: Int) -> Twig {
  Twig { from: Point { x: x1, y: y1 }, to: Point { x: x2, y: y2 } }
}

pub fn random_twig(edit rng: Rng) -> Twig {
  twig_of(rng.below(200), rng.below(200), rng.below(200), rng.below(200))
}

// A thousand steps from one end of a twig to the other.
fn walk(twig: Twig) -> List<(F64, F64)> {
  List.filled_by(
    1001,
    step => (
      F64(twig.from.x * (1000 - step) + twig.to.x * step) / 1000.0,
      F64(twig.from.y * (1000 - step) + twig.to.y * step) / 1000.0,
    ),
  )
}

fn gap(spot: (F64, F64), point: Point) -> F64 {
  (spot.0 - F64(point.x)).hypot(spot.1 - F64(point.y))
}

fn gap_to_twig(twig: Twig, point: Point) -> F64 {
  walk(twig).map(spot => gap(spot, point)).min_by(distance => distance) else panic("it has steps")
}

fn straddles(twig: Twig, other: Twig) -> Bool {
  sides = [other.from, other.to].map(end => {
    (twig.to.x - twig.from.x) * (end.y - twig.from.y)
      - (twig.to.y - twig.from.y) * (end.x - twig.from.x)
  })

  sides[0] * sides[1] < 0
}

// Each has its ends on either side of the other.
pub fn do_cross(a: Twig, b: Twig) -> Bool { straddles(a, b) and straddles(b, a) }

test "twigs that cross have a crossing on both, and no crossing is far from either" (seed: u32) {
  var rng = random.new(seed)
  for _ in 0..10 {
    (a, b) = (random_twig(edit rng), random_twig(edit rng))
    crossing = a.crossing(b)
    if do_cross(a, b) { expect crossing is not none }
    point = crossing else continue
    allowed = if do_cross(a, b) { 1.0 } else { 10.0 }
    expect gap_to_twig(a, point) <= allowed and gap_to_twig(b, point) <= allowed
  }
}

test "a twig that stops nine units short of another touches it, and at ten it doesn't" {
  across = twig_of(0, 100, 200, 100)
  (short, shorter) = (twig_of(70, 109, 70, 200), twig_of(70, 110, 70, 200))
  expect across.crossing(short) == Point { x: 70, y: 100 } == short.crossing(across)
  expect across.crossing(shorter) is none and shorter.crossing(across) is none
}

test "a ring's points are just where a walk along the twig goes in or out" (seed: u32) {
  var rng = random.new(seed)
  for _ in 0..10 {
    twig = random_twig(edit rng)
    center = Point { x: rng.below(200), y: rng.below(200) }
    (spots, points) = (walk(twig), twig.points_on_circle(center, 48.0))
    for i in 1..spots.size {
      if (gap(spots[i - 1], center) - 48.0) * (gap(spots[i], center) - 48.0) < -1e-9 {
        expect points.any(point => gap(spots[i], point) <= 1.0)
      }
    }

    for point in points {
      expect gap_to_twig(twig, point) <= 1.0 and point.distance(center).is_near(48.0, 1.0)
    }
  }
}
