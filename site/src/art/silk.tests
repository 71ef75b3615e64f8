import ../helpers/farms { farm_ready_to_spin }

test "a latecomer's thread strays only if there's other silk for it to catch on" {
  var farm = farm_ready_to_spin()
  farm.add_kit(:star)
  farm.tick()
  var cocoon = copy farm.worm(:pip).cocoon else panic("Pip came second to the star")
  expect cocoon.corner.cocoons == 1 and not is_stray(cocoon, 0)
  cocoon.tangle()
  expect is_stray(cocoon, 0)
}
