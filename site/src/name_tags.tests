// The tags on the tray, as the page shows them.
import test_tabs { BrowserTab, wait }
import ./art/brush { Vector, xy }
import ./art/mulberry { leaf_center }
import ./art/room { stand_pane }
import ./helpers { color_in, drag, meals_of, open_room, point, tag_paper, tap, text_of }

with test_tabs

fn open_hungry_room() -> BrowserTab {
  tab = open_room()
  tab.click("Brisk")
  wait(30s)
  tab.click("Pause")
  wait(1s)
  expect leaves(tab) == (5, 13, "24 leaves")
  tab
}

// Tansy's, Bao's and the tree's.
fn leaves(tab: BrowserTab) -> (Int, Int, Text) {
  (meals_of(tab, "tansy").size, meals_of(tab, "bao").size, text_of(tab, ".leaf-count"))
}

fn is_paper(tab: BrowserTab, at: Vector) -> Bool {
  color_in(tab, "#stand", stand_pane, at) == tag_paper
}

// The left end, middle and right end of the first tag above a place, as they're painted.
fn tag_above(tab: BrowserTab, place: Vector) -> List<Vector> {
  var bottom = place
  while not is_paper(tab, bottom) {
    bottom.y -= 1.0
    expect bottom.y > place.y - 60.0
  }

  [left, right] = [-3.0, 3.0].map(step => {
    var end = copy bottom
    while is_paper(tab, end + xy(step, 0)) { end.x += step }
    end - xy(0, 8)
  }) else panic("it has two ends")

  expect right.x - left.x > 90.0
  [left, left.mix(right, 0.5), right]
}

const tansy = xy(745, 555)

test "a tap anywhere on a hungry silkworm's tag feeds her, and so does a leaf dropped there" {
  set_time_limit(120s)
  tab = open_hungry_room()
  spot = tag_above(tab, tansy)[each(0..3)]
  if each(true, false) { tap(tab, spot) } else { drag(tab, leaf_center(5), spot) }
  expect leaves(tab) == (6, 13, "23 leaves")
}

test "the end of an egg's tag that's over the rim lights that egg up, and hatches it" {
  set_time_limit(120s)
  tab = open_hungry_room()
  miso = xy(462, 508)
  left_end = tag_above(tab, miso)[0]
  expect color_in(tab, "#stand", stand_pane, miso + xy(28, 0)).a == 0
  point(tab, left_end)
  wait(1s)
  expect color_in(tab, "#stand", stand_pane, miso + xy(28, 0)).a > 100
  tap(tab, left_end)
  expect tab.is_visible("Feed Miso II") and tab.is_visible("Hatch Juno II")
}
