// Two windows on one room.
import test_tabs { BrowserTab, css, wait }
import ./helpers/driving { meals_of, open_room, status_of, text_of }
import ./helpers/saving { has_save, save_of, saved_farm, store_save }
import ./rules/opening { opening_farm }
import ./rules/thread { length }

with test_tabs

const message = "The room is in use in another window. Tap anywhere to carry on here."

fn misos_meters(tab: BrowserTab) -> Int {
  spun = status_of(tab, "miso").replace("Spinning a flat sheet: ", "").replace(" m", "")
  spun.to_int() else panic("Miso isn't spinning")
}

test "the room waits for a pause or a reel in one window, until the other is used" {
  set_time_limit(240s)
  (first, second) = (open_room(), open_room())
  first.click(each("Pause", "Unwind Juno's round cocoon"))
  before = text_of(first, ".worm p")
  wait(45s)
  expect not before.contains("Hungry")
  expect text_of(first, ".worm p") == before and text_of(second, ".worm p") == before
  expect second.is_visible(message) and not first.is_visible(message)
  spun = misos_meters(second)
  second.click("Feed Pip")
  expect meals_of(first, "pip") == ["Plain", "Rosehip"] == meals_of(second, "pip")
  expect first.is_visible(message) and not second.is_visible(message)

  // At Gentle, Miso spins about 50 m a second.
  wait(4s)
  expect 175 <= misos_meters(second) - spun <= 205
}

test "silk never goes back in a brisk window beside a gentle one" {
  set_time_limit(120s)
  (first, second) = (open_room(), open_room())
  first.set_frame_rate(20)
  first.click("Brisk")
  for _ in 0..80 {
    spun = misos_meters(first)
    wait(50ms)
    expect spun <= misos_meters(first) and misos_meters(second) <= misos_meters(first)
  }
}

type Use = open | show | tap | key | click_by_screen_reader

fn put_to_use(tab: BrowserTab, way: Use) {
  match way {
    :open => tab.reload()
    :show => {
      tab.hide()
      tab.show()
    }
    :tap => tab.tap(css("h1"))
    :key => tab.press("a")
    :click_by_screen_reader => tab.fire_event("Gentle", "click")
  }
}

// A window that keeps time moves on within any half second. One that follows has only what's saved.
fn expect_time_only_in(used: BrowserTab, other: BrowserTab) {
  for _ in 0..5 {
    spun = misos_meters(used)
    wait(500ms)
    expect misos_meters(used) > spun and misos_meters(other) == misos_saved_meters(other)
  }

  expect other.is_visible(message) and not used.is_visible(message)
}

fn misos_saved_meters(tab: BrowserTab) -> Int {
  farm = if has_save(tab) { saved_farm(tab) } else { opening_farm() }
  length(farm.worm(:miso).cocoon?.eights else panic("Miso isn't spinning"))
}

test "time passes only in the window that was last used, in any way, and no leaf is taken back" {
  set_time_limit(240s)
  tabs = [open_room(), open_room()]
  way = Use.all[each(0..5)]
  for turn in 0..3 {
    (used, other) = (tabs[turn % 2], tabs[1 - turn % 2])
    other.click("Feed Pip")
    wait(500ms)
    put_to_use(used, way)
    expect_time_only_in(used, other)
    expect tabs.all(tab => tab.count(css(".pip .meals [title]")) == turn + 2)
  }
}

test "the room waits once the window that keeps time is closed or hidden" {
  set_time_limit(120s)
  (first, second) = (open_room(), open_room())
  wait(1s)
  spun = misos_meters(second)
  if each(true, false) { second.close() } else { second.hide() }
  wait(5s)
  expect misos_meters(first) == spun
  first.press("a")
  wait(1s)
  expect misos_meters(first) > spun
}

test "a reel that's winding by itself waits while another window is in use" {
  set_time_limit(120s)
  first = open_room()
  first.click("Unwind Juno's round cocoon")
  first.click("Wind it for me")
  wait(2s)
  second = open_room()
  unwound = text_of(first, ".unwound p")
  expect_time_only_in(second, first)
  expect text_of(first, ".unwound p") == unwound and unwound != "Unwound 0 m"
  first.press("a")
  wait(1s)
  expect text_of(first, ".unwound p") != unwound and second.is_visible(message)
}

test "a late save from the window that kept time before takes back no leaf" {
  (first, second) = (open_room(), open_room())
  first.click("Pause")
  first.click("Feed Pip")
  second.close()
  store_save(first, save_of(opening_farm(), revision: 1))
  first.reload()
  expect meals_of(first, "pip") == ["Plain", "Rosehip"]
}

test "a window keeps a leaf that it couldn't save, while another takes a turn" {
  first = open_room()
  first.click("Feed Pip")
  first.set_storage_full(true)
  first.click("Feed Pip")
  first.set_storage_full(false)
  _ = open_room()
  first.click("Feed Pip")
  first.reload()
  expect meals_of(first, "pip").size == 4
}

test "only one window keeps time while storage is full" {
  tabs = [open_room(), open_room()]
  for tab in tabs { tab.set_storage_full(true) }
  for turn in 0..2 {
    tabs[turn].press("a")
    wait(1s)
    expect tabs[1 - turn].is_visible(message) and not tabs[turn].is_visible(message)
  }
}
