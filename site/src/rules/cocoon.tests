import ./point { Point }

fn corner_with(anchors: [(Int, Int)]) -> Corner {
  Corner { at: Point { x: 0, y: 0 }, anchors: anchors.map(((x, y)) => Point { x, y }) }
}

const wide = corner_with([(48, 0), (0, 48), (-48, 0), (0, -48)])
const narrow = corner_with([(48, 0), (45, 16), (-48, 0), (-45, -16)])

fn spun_in(corner: Corner, is_lean: Bool = false) -> Cocoon {
  var cocoon = Cocoon(Name { family: :pip }, corner)
  for dye in [Dye.rain, Dye.rain, Dye.honey, Dye.rain] { cocoon.spin(dye, is_lean) }
  cocoon
}

test "the supports and the meals change the size of the eights" {
  expect spun_in(wide).eights.map(eight => eight.meters) == [3, 4, 3, 2]
  expect spun_in(narrow).eights.map(eight => eight.meters) == [4, 5, 4, 3]
  expect spun_in(wide, is_lean: true).eights.map(eight => eight.meters) == [2, 3, 2, 1]
  expect spun_in(wide).shape == :round and spun_in(narrow).shape == :sheet
}

test "the first thread that was spun is the first on the reel" {
  var cocoon = spun_in(wide)
  cocoon.unwind(1)
  expect cocoon.skein().stripes == [Stretch { dye: :rain, meters: 3 }]
  expect not cocoon.is_unwound()
  cocoon.unwind(100)
  expect cocoon.is_unwound()
  stripes = cocoon.skein().stripes.map(stripe => (stripe.dye, stripe.meters))
  expect stripes == [(:rain, 7), (:honey, 3), (:rain, 2)]
}
