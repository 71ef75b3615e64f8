// A place in the room, in whole units so that comparing distances is exact.
pub data Point { x: Int, y: Int }

pub fn Point.nearest_to(x: F64, y: F64) -> Point {
  Point { x: x.round().to_int_clamped(), y: y.round().to_int_clamped() }
}

pub fn Point.squared_distance(self, other: Point) -> Int {
  (@x - other.x) * (@x - other.x) + (@y - other.y) * (@y - other.y)
}

pub fn Point.distance(self, other: Point) -> F64 { F64(@squared_distance(other)).sqrt() }

pub fn Point.angle_to(self, other: Point) -> F64 { F64(other.y - @y).atan2(F64(other.x - @x)) }

// Takes a step of about `stride` units. Enough steps always arrive exactly.
pub fn Point.step_toward(self, goal: Point, stride: Int) -> Point {
  steps_left = max((goal.x - @x).abs(), (goal.y - @y).abs()) / stride + 1
  Point { x: @x + (goal.x - @x) / steps_left, y: @y + (goal.y - @y) / steps_left }
}
