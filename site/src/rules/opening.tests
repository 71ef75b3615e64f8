import ./silkworm { Stage }

test "a newcomer finds silkworms eating, molting and spinning, an egg and a cocoon" {
  farm = opening_farm()
  expect farm.worms.map(worm => worm.stage) == [Stage.spinning, :eating, :egg, :molting, :eating]
  expect farm.cocoons.map(cocoon => cocoon.spinner.text()) == ["Juno"]
  expect farm.tree.leaf_count() == 18 and not farm.worms.any(worm => worm.is_hungry())
}
