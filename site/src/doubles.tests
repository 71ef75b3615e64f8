// Two cocoons in one corner, as the page shows them.
import test_tabs { BrowserTab, css, wait }
import ./art/brush { Vector, xy }
import ./art/room { stand_pane }
import ./helpers {
  color_in, feed_seen, open_cross_that_bao_joined, open_saved_room, open_star_that_pip_joined, tap,
  text_of, unwind,
}

with test_tabs

// The page saved this when it still drew Pip's cocoon on top of Tansy's.
const stacked_double: [u8] = embed "samples/stacked_double.json"

const star = xy(826, 288)
const junos_cross = xy(650, 130)

// The feeds along a level line through some finished silk. Three spots in a row have to agree, so
// that a stray thread doesn't count.
fn stripes_along(tab: BrowserTab, middle: Vector) -> List<Text> {
  seen: List<Text> = List.filled_by(45, i => {
    feed_seen(color_in(tab, ".stand-pane .still", stand_pane, middle + xy(2.0 * F64(i) - 44.0, 0)))
  })

  var stripes = List<Text>()
  for i in 2..seen.size {
    is_stripe = seen[i] != "nothing" and seen[i] == seen[i - 1] and seen[i] == seen[i - 2]
    if is_stripe and not stripes.has(seen[i]) { stripes.push(seen[i]) }
  }

  stripes
}

fn opened_by(tab: BrowserTab, place: Vector) -> Text {
  tap(tab, place)
  title = text_of(tab, "dialog h2")
  tab.press("escape")
  title
}

// Each has its silk to one side of the corner, and its tag beyond that.
fn expect_side_by_side(tab: BrowserTab, corner: Vector, upper: Str, lower: Str) {
  for (side, name) in [(-1.0, upper), (1.0, lower)] {
    for offset in [xy(3, 28), xy(3, 59)] {
      expect opened_by(tab, corner + offset * side) == "{name}'s tangled double"
    }
  }
}

fn skein_from(tab: BrowserTab, spinner: Str) -> List<Text> {
  unwind(tab, "{spinner}'s tangled double")
  stripes = tab.texts(css(".legend li"))
  tab.click("Put it on the shelf")
  stripes
}

fn expect_pip_beside_tansy(tab: BrowserTab) {
  wait(1s)
  expect stripes_along(tab, star + xy(3, 13)) == ["Dusk", "Rain", "Rosehip"]
  expect_side_by_side(tab, star, "Pip", "Tansy")
  expect skein_from(tab, "Tansy") == ["Dusk 213 m", "Rain 139 m", "Rosehip 701 m"]
  expect skein_from(tab, "Pip") == ["Plain 43 m", "Rosehip 574 m"]
}

test "a newcomer lies beside the second of a double, and both give the silk that they spun" {
  set_time_limit(240s)
  expect_pip_beside_tansy(open_star_that_pip_joined("Bao"))
}

test "a newcomer lies beside the first of a double" {
  set_time_limit(240s)
  expect_side_by_side(open_star_that_pip_joined("Tansy"), star, "Bao", "Pip")
}

test "a cocoon that had a cross to itself makes room, and all of its colors still show" {
  set_time_limit(120s)
  tab = open_cross_that_bao_joined()
  wait(1s)
  expect stripes_along(tab, junos_cross - xy(3, 17))
    == ["Honey", "Ember", "Rosehip", "Dusk", "Rain", "Jade"]
  expect_side_by_side(tab, junos_cross, "Juno", "Bao")
}

test "two that were saved on top of each other lie side by side, with all their silk" {
  set_time_limit(120s)
  tab = open_saved_room(stacked_double.utf8_lossy())
  tab.click("Pause")
  expect_pip_beside_tansy(tab)
}
