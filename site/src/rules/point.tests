test "steps arrive, and none is longer than a stride either way" (x: u8, y: u8) {
  goal = Point { x: 100, y: 100 }
  var at = Point { x, y }
  for _ in 0..60 {
    next = at.step_toward(goal, 4)
    expect (next.x - at.x).abs() <= 4 and (next.y - at.y).abs() <= 4
    at = next
  }

  expect at == goal
}
