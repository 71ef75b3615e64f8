import test_tabs { BrowserTab, css, wait }
import ./art/caterpillar { Body }
import ./art/mulberry { leaf_center }
import ./helpers/driving {
  drag, meals_of, open_paused_farm, open_paused_room, point, status_of, swipe, text_of,
}
import ./helpers/pixels { color_in, feed_seen, pixel }
import ./rules/farm { Farm }
import ./rules/opening { opening_farm }

with test_tabs

const near_tansy = xy(734, 550)
const junos_egg = xy(650, 480)

fn leaves_left(tab: BrowserTab) -> Text { text_of(tab, ".leaf-count") }

test "a tapped leaf goes to the hungriest, lands in the tray, and can't be picked twice" {
  tab = open_paused_room()
  tab.click("Jade")
  for _ in 0..2 { driving.tap(tab, leaf_center(5)) }
  expect meals_of(tab, "pip") == ["Plain", "Jade"] and leaves_left(tab) == "17 leaves"
  expect tab.is_visible("That leaf is still growing back.")
  wait(2s)
  expect feed_seen(color_in(tab, "#stand", stand_pane, xy(612, 570))) == "Jade"
}

test "a dragged leaf goes to the silkworm that it's dropped on" {
  tab = open_paused_room()
  drag(tab, leaf_center(5), near_tansy)
  expect meals_of(tab, "tansy").last() == "Rosehip" and meals_of(tab, "pip") == ["Plain"]
  expect leaves_left(tab) == "17 leaves"
}

test "a leaf that's dropped on the wall or on an egg stays on the tree" {
  tab = open_paused_room()
  drag(tab, leaf_center(5), xy(600, 410))
  drag(tab, leaf_center(5), junos_egg)
  expect tab.is_visible("That egg has to hatch before it can eat.")
  expect leaves_left(tab) == "18 leaves"
}

test "one tap hatches an egg, and the next feeds it" {
  tab = open_paused_room()
  driving.tap(tab, junos_egg)
  expect status_of(tab, "juno") == "Waiting, 1 leaf from molt 1"
  driving.tap(tab, junos_egg)
  expect meals_of(tab, "juno") == ["Rosehip"]
}

test "a touch that's interrupted does nothing, and a second finger is ignored" {
  tab = open_paused_room()
  egg = pixel(tab, "#stand", stand_pane, junos_egg)
  tansy = pixel(tab, "#stand", stand_pane, near_tansy)
  tab.finger_down(css("#stand"), egg.x, egg.y)
  tab.cancel_touch()
  expect tab.is_visible("Hatch Juno II")
  tab.finger_down(css("#stand"), egg.x, egg.y)
  tab.finger_down(css("#stand"), tansy.x, tansy.y, finger: 2)
  tab.finger_up(finger: 2)
  tab.finger_up()
  expect tab.is_visible("Feed Juno II") and leaves_left(tab) == "18 leaves"
}

test "a silkworm lights up under the pointer, and a tap on its tail feeds it" {
  tab = open_paused_room()
  tail = Body.resting(opening_farm().worm(:bao)).joints()[12]
  beside_egg = junos_egg + xy(28, 0)
  wait(1s)
  expect color_in(tab, "#stand", stand_pane, beside_egg).a == 0
  point(tab, junos_egg)
  wait(1s)
  expect color_in(tab, "#stand", stand_pane, beside_egg).a > 100
  driving.tap(tab, tail)
  expect meals_of(tab, "bao").size == 14
}

test "on a phone, a finger can carry a leaf up to the tray" {
  tab = open_paused_room()
  tab.resize(390, 844)
  swipe(tab, leaf_center(5), xy(566, 550))
  expect meals_of(tab, "pip") == ["Plain", "Rosehip"]
}

test "on any screen, a finger carries a leaf whichever way the silkworm lies" {
  set_time_limit(120s)
  tab = open_paused_room()
  tab.resize(each(360, 800, 1280), 1100)
  for i, stalk in [4, 6, 8, 19, 21, 23] {
    swipe(tab, leaf_center(stalk), if i % 2 == 0 { near_tansy } else { xy(566, 550) })
    expect leaves_left(tab) == "{17 - i} leaves"
  }

  expect meals_of(tab, "pip").size == 4 and meals_of(tab, "tansy").size == 8
}

// On a phone that's held sideways, the room fills the screen.
test "a finger that isn't on a leaf scrolls the page" {
  tab = open_paused_room()
  tab.resize(844, 390)
  top = tab.bounding_box(css("#tree")).y
  start = each(xy(20, 250), leaf_center(13))
  swipe(tab, start, start - xy(0, 150))
  expect tab.bounding_box(css("#tree")).y < top - 50.0
}

test "on a phone, a finger that slips a little still taps" {
  tab = open_paused_room()
  tab.resize(360, 800)
  cocoon = pixel(tab, "#stand", stand_pane, xy(650, 130))
  tab.finger_down(css("#stand"), cocoon.x, cocoon.y)
  tab.finger_move(css("#stand"), cocoon.x + 7.0, cocoon.y)
  tab.finger_up()
  expect tab.is_visible("Wind it for me")
}

test "a tap may stray by ten pixels, however large the room is drawn" {
  tab = open_paused_room()
  tab.resize(each(360, 800, 1900), 1100)
  for (canvas, pane, spot) in [
    ("#tree", tree_pane, leaf_center(5)),
    ("#stand", stand_pane, near_tansy),
  ] {
    for (slip, leaves) in [(9.0, 1), (12.0, 0)] {
      before = meals_of(tab, "pip").size + meals_of(tab, "tansy").size
      at = pixel(tab, canvas, pane, spot)
      tab.finger_down(css(canvas), at.x, at.y)
      tab.finger_move(css(canvas), at.x + slip, at.y)
      tab.finger_up()
      expect meals_of(tab, "pip").size + meals_of(tab, "tansy").size == before + leaves
    }
  }
}

test "a tap on a caterpillar that's climbing past an egg doesn't hatch it" {
  var farm = Farm()
  farm.add_twig(xy(400, 288).point(), xy(550, 288).point())
  farm.add_twig(xy(474, 210).point(), xy(474, 360).point())
  farm.hatch(:tansy)
  for stalk in 0..15 { farm.feed(:tansy, stalk, :plain) }
  while farm.worm(:tansy).at.distance(junos_egg.point()) > 45.0 { farm.tick() }
  expect farm.worm(:tansy).stage == :climbing
  tab = open_paused_farm(farm)
  driving.tap(tab, Body.resting(farm.worm(:tansy)).head)
  expect tab.is_visible("Hatch Juno")
  expect tab.is_visible("That silkworm has all the leaves it will ever need.")
}

test "a tap on silk that's being spun doesn't take down a twig behind it" {
  tab = open_paused_room()
  drag(tab, xy(445, 200), xy(445, 360))
  expect text_of(tab, ".twigs strong") == "1 corner is free"
  driving.tap(tab, xy(445, 288))
  expect text_of(tab, ".twigs strong") == "1 corner is free"
}
