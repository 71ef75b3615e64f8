test "a tap anywhere on a grown leaf finds a grown leaf, whichever stalk is bare" {
  var tree = Tree()
  bare = each(0..stalk_count)
  expect tree.pick(bare)
  for stalk in 0..stalk_count {
    if stalk == bare { continue }
    (base, angle) = stalk_pose(stalk)

    // These are just inside its outline, from its stalk to its tip.
    for (along, across) in [(7.0, 10.0), (14.0, 18.0), (28.0, 16.0), (40.0, 11.0), (53.0, 0.5)] {
      for side in [-1.0, 1.0] {
        found = stalk_at(tree, base + xy(along, side * across).turned(angle))
        expect found is not none and found != bare
      }
    }
  }
}
