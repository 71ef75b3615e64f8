// One tap does one thing, even though it changes what's under the finger.
import test_tabs { BrowserTab, css, wait }
import ./art/brush { Vector, xy }
import ./art/room { stand_pane }
import ./art/seat { seats }
import ./art/tags { unwind_tags }
import ./helpers/driving { drag, open_farm, text_of }
import ./helpers/farms { farm_ready_to_spin }
import ./helpers/pixels { pixel }
import ./rules/frame { Kit }
import ./rules/opening { opening_farm }

with test_tabs

// This goes by the screen's own pixels, and lasts as long as a real tap does.
fn touch(tab: BrowserTab, at: Vector) {
  stand = tab.bounding_box(css("#stand"))
  tab.finger_down(css("#stand"), at.x - stand.x, at.y - stand.y)
  wait(60ms)
  tab.finger_up()
}

// A press anywhere else in the reel would have taken the focus from its button.
fn expect_untouched_reel(tab: BrowserTab) {
  expect text_of(tab, ".unwound p") == "Unwound 0 m" and tab.is_focused("Wind it for me")
}

test "on a phone held sideways, a tap on a low cocoon opens its reel, which waits" {
  set_time_limit(240s)
  tab = open_farm(opening_farm(), phone: (844, 390))
  tab.click("Pause")
  has_wide_cross = each(true, false)
  if has_wide_cross {
    tab.click("Wide cross")
  } else {
    drag(tab, xy(600, 240), xy(700, 340))
    drag(tab, xy(700, 240), xy(600, 340))
  }

  for _ in 0..2 { tab.click("Feed Bao") }
  tab.click("Brisk")
  wait(37s)
  tab.click("Pause")
  tab.scroll_by(css("h1"), 0.0, -2000.0)
  touch(tab, if has_wide_cross { xy(708, 346) } else { xy(562, 348) })
  wait(15s)
  expect text_of(tab, "dialog h2") == "Bao's round cocoon"
  expect_untouched_reel(tab)
  tab.tap("Wind it for me")
  wait(15s)
  expect text_of(tab, ".shelf li") == "Bao 850 m from a round cocoon"
}

test "on any screen, however it's scrolled, a tap on a cocoon or its tag only opens the reel" {
  set_time_limit(240s)
  var farm = farm_ready_to_spin()
  for kit in [Kit.cross, Kit.star, Kit.fork, Kit.cross] { farm.add_kit(kit) }
  while farm.cocoons.size < 5 { farm.tick() }
  (width, height) = each((667, 375), (915, 412), (360, 640), (1024, 768))
  tab = open_farm(farm, phone: (width, height))
  tab.click("Pause")
  hanging = seats(farm)
  tags = unwind_tags(hanging)
  for i, seat in hanging {
    silk = seat.middle() + (seat.surface.outward else Vector {}) * 10.0
    for j, spot in [silk, tags[i].center] {
      // The spots go from the top of the screen to its bottom, as far as the page will scroll.
      at = pixel(tab, "#stand", stand_pane, spot)
      goal = F64(height * (2 * i + j + 1) / 11)
      tab.scroll_by(css("#stand"), 0.0, tab.bounding_box(css("#stand")).y + at.y - goal)
      stand = tab.bounding_box(css("#stand"))
      touch(tab, xy(stand.x, stand.y) + at)
      wait(500ms)
      expect text_of(tab, "dialog h2").starts_with("{seat.cocoon.spinner.text()}'s")
      expect_untouched_reel(tab)
      tab.tap("Leave it for later")
    }
  }
}
