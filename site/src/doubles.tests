// Two cocoons in one corner, as the page shows them.
import test_tabs { BrowserTab, becomes_true, css, wait }
import ./art/brush { Vector, xy }
import ./art/room { stand_pane }
import ./helpers/driving { drag, open_paused_room, open_save, status_of, tap, text_of, unwind }
import ./helpers/pixels { color_in, feed_seen, tag_paper }
import ./helpers/saving { save_around }

with test_tabs

// The page saved this when it still drew Pip's cocoon on top of Tansy's.
const stacked_double: [u8] = embed "samples/stacked_double.json"

// A double's corner, and the direction from its upper cocoon to its lower one.
data Double { corner: Vector, down: Vector }

const fresh_star = Double { corner: xy(826, 288), down: xy(0.05, 1) }
const used_star = Double { corner: xy(826, 288), down: xy(-0.38, 0.93) }
const junos_cross = Double { corner: xy(650, 130), down: xy(0.46, 0.89) }

// The feeds at these places along the upper cocoon, whose side is -1, or the lower. Each is the
// commonest in a small patch, so that a stray thread doesn't count.
fn stripes_along(tab: BrowserTab, double: Double, side: F64, places: [F64]) -> List<Text> {
  places.map(along => {
    seen: List<Text> = List.filled_by(9, i => {
      (x, y) = (along + 2.0 * F64(i % 3 - 1), side * (16.0 + 4.0 * F64(i / 3)))
      spot = xy(double.down.y, -double.down.x) * x + double.down * y
      feed_seen(color_in(tab, ".stand-pane .still", stand_pane, double.corner + spot))
    })

    seen.max_by(feed => seen.count(other => other == feed)) else panic("there are nine")
  })
}

// In a new room, Bao and Tansy fill a Star. One of them is unwound, and Pip spins in her place.
fn open_star_that_pip_joined(unwound: Str) -> BrowserTab {
  tab = open_paused_room()
  tab.click("Star")
  for _ in 0..2 { tab.click("Feed Bao") }
  for _ in 0..10 { tab.click("Feed Tansy") }
  tab.click("Brisk")
  wait(25s)
  for _ in 0..14 { tab.click("Feed Pip") }
  wait(50s)
  unwind(tab, "{unwound}'s tangled double")
  tab.click("Put it on the shelf")
  wait(25s)
  tab.click("Pause")
  tab
}

// In a new room, a third twig goes through Juno's cross, and Bao joins her.
fn open_cross_that_bao_joined() -> BrowserTab {
  tab = open_paused_room()
  drag(tab, xy(570, 130), xy(730, 130))
  for _ in 0..2 { tab.click("Feed Bao") }
  tab.click("Brisk")
  wait(35s)
  tab.click("Pause")
  tab
}

fn open_stacked_double() -> BrowserTab {
  tab = open_save(save_around(stacked_double.utf8_lossy(), revision: 1))
  tab.click("Pause")
  tab
}

fn opened_by(tab: BrowserTab, place: Vector) -> Text {
  tap(tab, place)
  title = text_of(tab, "dialog h2")
  tab.press("escape")
  title
}

// Each has its silk to one side of the corner, and its tag beyond that.
fn expect_side_by_side(tab: BrowserTab, double: Double, upper: Str, lower: Str) {
  for (side, name) in [(-1.0, upper), (1.0, lower)] {
    for distance in [28.0, 62.0] {
      spot = double.corner + double.down * distance * side
      expect opened_by(tab, spot) == "{name}'s tangled double"
    }
  }
}

fn skein_from(tab: BrowserTab, spinner: Str) -> List<Text> {
  unwind(tab, "{spinner}'s tangled double")
  stripes = tab.texts(css(".legend li"))
  tab.click("Put it on the shelf")
  stripes
}

fn expect_pip_beside_tansy(tab: BrowserTab) {
  wait(1s)
  expect stripes_along(tab, used_star, 1.0, [-38.0, -24.0, 10.0]) == ["Dusk", "Rain", "Rosehip"]
  expect_side_by_side(tab, used_star, "Pip", "Tansy")
  expect skein_from(tab, "Tansy") == ["Dusk 213 m", "Rain 139 m", "Rosehip 701 m"]
  expect skein_from(tab, "Pip") == ["Plain 43 m", "Rosehip 574 m"]
}

test "a newcomer lies beside the second of a double, and both give the silk that they spun" {
  set_time_limit(240s)
  expect_pip_beside_tansy(open_star_that_pip_joined("Bao"))
}

test "a newcomer lies beside the first of a double" {
  set_time_limit(240s)
  expect_side_by_side(open_star_that_pip_joined("Tansy"), fresh_star, "Bao", "Pip")
}

test "a cocoon that had a cross to itself makes room, and all of its colors still show" {
  set_time_limit(120s)
  tab = open_cross_that_bao_joined()
  wait(1s)
  expect stripes_along(tab, junos_cross, -1.0, [-39.0, -22.0, -5.0, 15.0, 31.0, 41.0])
    == ["Honey", "Ember", "Rosehip", "Dusk", "Rain", "Jade"]
  expect_side_by_side(tab, junos_cross, "Juno", "Bao")

  // Bao's is in front, so this is her silk, though it's nearer to the middle of Juno's.
  expect opened_by(tab, junos_cross.corner - junos_cross.down * 6.0) == "Bao's tangled double"
}

test "two that were saved on top of each other lie side by side, with all their silk" {
  set_time_limit(120s)
  expect_pip_beside_tansy(open_stacked_double())
}

test "where two overlap, a tap opens the one in front, until that part has been unwound" {
  set_time_limit(120s)
  tab = open_stacked_double()
  overlap = xy(814, 285)
  expect opened_by(tab, overlap + xy(0, 4)) == "Pip's tangled double"
  tab.click("Unwind Pip's tangled double")
  tab.click("Wind it for me")
  wait(11s)
  tab.click("Leave it for later")
  expect opened_by(tab, overlap - xy(0, 8)) == "Tansy's tangled double"
}

test "an Unwind tag opens its cocoon from either end" {
  set_time_limit(120s)
  tab = open_stacked_double()
  wait(1s)
  for (center, title) in [
    (xy(858, 232), "Pip's tangled double"),
    (xy(794, 344), "Tansy's tangled double"),
    (xy(650, 86), "Juno's round cocoon"),
  ] {
    for end in [center - xy(33, 0), center + xy(33, 0)] {
      expect color_in(tab, ".fresh-silk", stand_pane, end) == tag_paper
      expect opened_by(tab, end) == title
    }
  }
}

// A third twig goes through Juno's cross, and Bao sets out for it.
fn open_cross_that_bao_chose() -> BrowserTab {
  tab = open_paused_room()
  drag(tab, xy(570, 130), xy(730, 130))
  for _ in 0..2 { tab.click("Feed Bao") }
  tab.click("Brisk")
  expect becomes_true(20s, () => status_of(tab, "bao") == "Climbing to the nearest corner")
  tab
}

test "a cocoon that's unwound before a climber gets there is round, and so is the climber's" {
  set_time_limit(120s)
  tab = open_cross_that_bao_chose()
  expect text_of(tab, ".chores .unwind") == "Unwind Juno's round cocoon | Unwind Miso's flat sheet"
  unwind(tab, "Juno's round cocoon")
  tab.click("Put it on the shelf")
  wait(18s)
  unwind(tab, "Bao's round cocoon")
  expect text_of(tab, ".shelf li")
    == "Bao 850 m from a round cocoon | Juno 861 m from a round cocoon"
}

test "a partly unwound cocoon tangles at a newcomer's first eight, and both stay doubles" {
  set_time_limit(120s)
  tab = open_cross_that_bao_chose()
  tab.click("Unwind Juno's round cocoon")
  tab.click("Wind it for me")
  wait(1750ms)
  tab.click("Leave it for later")
  while status_of(tab, "bao") == "Climbing to the nearest corner" {
    expect tab.is_visible("Unwind Juno's round cocoon")
    wait(250ms)
  }

  wait(250ms)
  expect status_of(tab, "bao").starts_with("Spinning a tangled double")
  _ = skein_from(tab, "Juno")
  expect status_of(tab, "bao").starts_with("Spinning a tangled double")
  wait(15s)
  _ = skein_from(tab, "Bao")
  expect text_of(tab, ".shelf li")
    == "Bao 850 m from a tangled double | Juno 861 m from a tangled double"
}
