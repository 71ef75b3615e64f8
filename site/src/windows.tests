// Two windows on one room.
import test_tabs { BrowserTab, css, wait }
import ./helpers { meals_of, open_room, status_of, text_of }

with test_tabs

const message = "The room is in use in another window. Tap anywhere to carry on here."

fn misos_meters(tab: BrowserTab) -> Int {
  spun = status_of(tab, "miso").replace("Spinning a flat sheet: ", "").replace(" m", "")
  spun.to_int() else panic("Miso isn't spinning")
}

test "the room waits for a pause or a reel in one window, until the other is used" {
  set_time_limit(240s)
  (first, second) = (open_room(), open_room())
  first.click(each("Pause", "Unwind Juno's round cocoon"))
  before = text_of(first, ".worm p")
  wait(45s)
  expect not before.contains("Hungry")
  expect text_of(first, ".worm p") == before and text_of(second, ".worm p") == before
  expect second.is_visible(message) and not first.is_visible(message)
  spun = misos_meters(second)
  second.click("Feed Pip")
  expect meals_of(first, "pip") == ["Plain", "Rosehip"] == meals_of(second, "pip")
  expect first.is_visible(message) and not second.is_visible(message)

  // At Gentle, Miso spins about 50 m a second.
  wait(4s)
  expect 175 <= misos_meters(second) - spun <= 205
}

test "silk never goes back in a brisk window beside a gentle one" {
  set_time_limit(120s)
  (first, second) = (open_room(), open_room())
  first.set_frame_rate(20)
  first.click("Brisk")
  for _ in 0..80 {
    spun = misos_meters(first)
    wait(50ms)
    expect spun <= misos_meters(first) and misos_meters(second) <= misos_meters(first)
  }
}
