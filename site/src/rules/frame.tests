import ./corner { find_corners }
import ./family { Name }

test "each kit makes what it says, in all six places" {
  kit = each(Kit.cross, Kit.fork, Kit.star)
  var frame = Frame()
  for _ in 0..6 { frame.add_kit(kit) }
  expect frame.add_kit(kit) fails Refusal.no_clear_space
  corners = find_corners(frame.twigs, [])
  expect corners.size == 6 and frame.twigs.all(twig => contains(twig.from) and contains(twig.to))
  for corner in corners {
    expect corner.has_enough_anchors()
    expect corner.is_flat() == (kit == :fork) and corner.fits_two() == (kit == :star)
  }
}

test "a twig is cut off at the frame's edge, and refused if too little is left" {
  var frame = Frame()
  frame.add(Point { x: 800, y: 100 }, Point { x: 2000, y: 100 })
  expect frame.twigs.map(twig => twig.to) == [Point { x: 916, y: 100 }]
  expect frame.add(Point { x: 900, y: 99 }, Point { x: 2000, y: 99 }) fails Refusal.twig_too_short
}

test "there are 24 twigs, and a kit is put up whole or not at all" {
  var frame = Frame()
  (from, to) = (Point { x: 400, y: 60 }, Point { x: 500, y: 60 })
  for _ in 0..23 { frame.add(from, to) }
  expect frame.add_kit(:cross) fails Refusal.out_of_twigs
  frame.add(from, to)
  expect frame.add(from, to) fails Refusal.out_of_twigs
}

test "only the twigs that a cocoon hangs from have to stay" {
  var frame = Frame()
  frame.add_kit(:cross)
  cocoons = [Cocoon(Name { family: :bao }, find_corners(frame.twigs, [])[0])]
  held = copy frame.twigs
  frame.add(Point { x: 560, y: 135 }, Point { x: 740, y: 135 })
  frame.add_kit(:star)
  expect frame.remove(held[1], cocoons) fails Refusal.holds_silk
  frame.remove_spare(cocoons)
  expect frame.twigs == held
  frame.remove(held[1], [])
  expect frame.twigs == [held[0]]
}
