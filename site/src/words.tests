import ./rules/point { Point }

fn corner_with(degrees: [F64], cocoons: Size = 0) -> Corner {
  anchors = degrees.map(angle => {
    Point.nearest_to(48.0 * angle.to_radians().cos(), 48.0 * angle.to_radians().sin())
  })

  Corner { at: Point { x: 0, y: 0 }, anchors, cocoons }
}

test "a corner's caption says what would be spun there" {
  star = [0.0, 60.0, 120.0, 180.0, 240.0, 300.0]
  expect corner_caption(corner_with([0.0, 90.0])) == "2 of 3 anchors"
  expect corner_caption(corner_with([0.0, 90.0, 180.0])) == "flat sheet"
  expect corner_caption(corner_with([0.0, 120.0, 240.0])) == "round cocoon"
  expect corner_caption(corner_with(star)) == "room for two"
  expect corner_caption(corner_with(star, cocoons: 1)) == "room for one more"
}
