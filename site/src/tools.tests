import test_tabs { BrowserTab, becomes_true, css, wait }
import ./art/brush { xy }
import ./art/room { stand_pane }
import ./helpers/driving { drag, open_paused_room, point, status_of, tap, text_of }
import ./helpers/pixels { color_in, feed_seen, pixel }
import ./helpers/saving { saved_farm }

with test_tabs

fn free_corners(tab: BrowserTab) -> Text { text_of(tab, ".twigs strong") }

test "two drags make a corner with its anchors marked, and a tap takes a twig down" {
  tab = open_paused_room()
  drag(tab, xy(720, 280), xy(880, 280))
  expect free_corners(tab) == "No corner is free"
  drag(tab, xy(800, 200), xy(800, 360))
  expect free_corners(tab) == "1 corner is free"
  wait(1s)
  for anchor in [xy(752, 280), xy(848, 280), xy(800, 232), xy(800, 328)] {
    expect feed_seen(color_in(tab, "#stand", stand_pane, anchor)) == "Honey"
  }

  tap(tab, xy(730, 282))
  expect free_corners(tab) == "No corner is free"
}

test "a twig that's dragged off the page's canvas stops at the frame's edge" {
  tab = open_paused_room()
  drag(tab, xy(850, 120), xy(850, 280))
  drag(tab, xy(780, 200), xy(1100, 200))
  expect free_corners(tab) == "1 corner is free"
}

test "a short drag and an interrupted one put up nothing" {
  tab = open_paused_room()
  drag(tab, xy(720, 280), xy(880, 280))
  drag(tab, xy(800, 265), xy(800, 295))
  expect tab.is_visible("That twig is too short. Drag a little farther.")
  from = pixel(tab, "#stand", stand_pane, xy(800, 200))
  tab.finger_down(css("#stand"), from.x, from.y)
  tab.finger_move(css("#stand"), from.x, from.y + 140.0)
  tab.cancel_touch()
  expect free_corners(tab) == "No corner is free"
}

test "a twig that's being dragged is dropped when the window loses the focus" {
  tab = open_paused_room()
  point(tab, xy(720, 280))
  tab.pointer_down()
  point(tab, xy(880, 280))
  tab.hide()
  tab.show()
  tab.pointer_up()

  // Any change saves the room, so that its twigs can be counted.
  tab.click("Feed Pip")
  expect saved_farm(tab).frame.twigs.size == 4
}

test "kits add corners, and clearing leaves the twigs that hold silk" {
  tab = open_paused_room()
  for kit in ["Wide cross", "Narrow cross", "Star"] { tab.click(kit) }
  expect free_corners(tab) == "3 corners are free"
  tab.click("Clear spare twigs")
  expect free_corners(tab) == "No corner is free"
  tap(tab, xy(540, 304))
  expect tab.is_visible("That twig is holding silk. Unwind its cocoon first.")
}

test "a grown caterpillar waits for a corner, and spins what that corner offers" {
  set_time_limit(120s)
  tab = open_paused_room()
  for _ in 0..2 { tab.click("Feed Bao") }
  tab.click("Brisk")
  expect becomes_true(25s, () => status_of(tab, "bao") == "Needs a corner with three free anchors")
  tab.click("Wide cross")
  expect becomes_true(5s, () => status_of(tab, "bao").starts_with("Spinning a round cocoon"))
  expect free_corners(tab) == "No corner is free"
}

test "a twig that's still being dragged shows the anchors that it would make" {
  tab = open_paused_room()
  drag(tab, xy(720, 280), xy(880, 280))
  point(tab, xy(800, 200))
  tab.pointer_down()
  point(tab, xy(800, 360))
  wait(1s)
  expect feed_seen(color_in(tab, "#stand", stand_pane, xy(752, 280))) == "Honey"
  expect free_corners(tab) == "No corner is free"
}
