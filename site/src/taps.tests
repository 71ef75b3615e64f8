// One tap does one thing, even though it changes what's under the finger.
import json
import test_tabs { BrowserTab, css, wait }
import ./art/brush { Vector, xy }
import ./helpers { drag, open_on_phone, text_of }
import ./rules/opening { opening_farm }

with test_tabs

// This goes by the screen's own pixels, and lasts as long as a real tap does.
fn touch(tab: BrowserTab, at: Vector) {
  stand = tab.bounding_box(css("#stand"))
  tab.finger_down(css("#stand"), at.x - stand.x, at.y - stand.y)
  wait(60ms)
  tab.finger_up()
}

// A press anywhere else in the reel would have taken the focus from its button.
fn expect_untouched_reel(tab: BrowserTab) {
  expect text_of(tab, ".unwound p") == "Unwound 0 m" and tab.is_focused("Wind it for me")
}

test "on a phone held sideways, a tap on a low cocoon opens its reel, which waits" {
  set_time_limit(240s)
  tab = open_on_phone(json.encode(opening_farm()), 844, 390)
  tab.click("Pause")
  has_wide_cross = each(true, false)
  if has_wide_cross {
    tab.click("Wide cross")
  } else {
    drag(tab, xy(600, 240), xy(700, 340))
    drag(tab, xy(700, 240), xy(600, 340))
  }

  for _ in 0..2 { tab.click("Feed Bao") }
  tab.click("Brisk")
  wait(37s)
  tab.click("Pause")
  tab.scroll_by(css("h1"), 0.0, -2000.0)
  touch(tab, if has_wide_cross { xy(708, 346) } else { xy(562, 348) })
  wait(15s)
  expect text_of(tab, "dialog h2") == "Bao's round cocoon"
  expect_untouched_reel(tab)
  tab.tap("Wind it for me")
  wait(15s)
  expect text_of(tab, ".shelf li") == "Bao 850 m from a round cocoon"
}
