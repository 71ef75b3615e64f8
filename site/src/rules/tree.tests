test "a picked leaf is gone for seventy seconds, and then it's back" {
  var tree = Tree()
  expect tree.pick(5)
  for _ in 0..699 { tree.grow() }
  expect not tree.pick(5) and tree.leaf_count() == 23
  tree.grow()
  expect tree.has_leaf(5) and tree.leaf_count() == 24
}

test "a tree gives 24 leaves and is then bare" {
  var tree = Tree()
  while tree.first_leaf() is some(stalk) { expect tree.pick(stalk) }
  expect tree.picked == 24 and tree.leaf_count() == 0
}

test "a bud is half grown after 35 seconds" {
  var tree = Tree()
  expect tree.pick(0)
  for _ in 0..350 { tree.grow() }
  expect tree.growth(0) == 0.5 and tree.growth(1) == 1.0
}
