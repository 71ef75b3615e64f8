import ../rules/opening { opening_farm }

test "a body keeps up with its head, and never folds back on itself" {
  var farm = opening_farm()
  var body = Body.resting(farm.worm(:bao))
  for _ in 0..300 {
    farm.tick()
    body.follow(farm.worm(:bao), [], 0.0, 0.1)
    joints = body.joints()
    expect (body.head - place(farm.worm(:bao).at)).length() < 6.0
    expect (joints[segment_count] - body.head).length() > 3.0 * body.radius
  }
}
