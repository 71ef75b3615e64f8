import test_tabs { BrowserTab, css, wait }
import ./art/brush { Vector, toward }
import ./art/room { stand_pane }
import ./helpers/driving { open_paused_room, open_room, status_of, tap, text_of }
import ./helpers/farms { junos_stripes }
import ./helpers/pixels { color_in, feed_seen, pixel }

with test_tabs

const unwind_juno = "Unwind Juno's round cocoon"

// A place near the reel, by its direction from the hub and its distance.
fn near_hub(tab: BrowserTab, turns: F64, distance: F64) -> Vector {
  pixel(tab, "#reel", reel_pane, hub + toward(turns * tau) * distance)
}

fn point_round_hub(tab: BrowserTab, turns: F64) {
  at = near_hub(tab, turns, 100.0)
  tab.point_at(css("#reel"), at.x, at.y)
}

// It goes a hair past, so that rounding can't leave the last eight behind.
fn crank(tab: BrowserTab, turns: Int, direction: F64 = 1.0) {
  point_round_hub(tab, 0.0)
  tab.pointer_down()
  for step in 1..=3 * turns { point_round_hub(tab, direction * (F64(step) / 3.0 + 0.004)) }
  tab.pointer_up()
}

test "what comes off the reel is what was spun, and the cocoon's corner is free again" {
  set_time_limit(120s)
  tab = open_paused_room()
  tap(tab, xy(650, 130))
  expect tab.texts(css(".spun li")) == junos_stripes and text_of(tab, ".spun p") == "Spun 861 m"
  expect text_of(tab, ".unwound p") == "Unwound 0 m"
  tab.click("Wind it for me")
  wait(11s)
  expect tab.texts(css(".unwound li")) == junos_stripes
  tab.press("escape")
  expect not tab.is_visible(unwind_juno) and text_of(tab, ".twigs strong") == "1 corner is free"
}

test "a turn by hand draws thirty eights, whichever way, and a hovering pointer draws none" {
  tab = open_paused_room()
  tab.click(unwind_juno)
  crank(tab, 1)
  expect tab.texts(css(".unwound li")) == ["Honey 129 m"]
  point_round_hub(tab, 0.4)
  crank(tab, 1, direction: -1.0)
  expect tab.texts(css(".unwound li")) == ["Honey 189 m", "Ember 72 m"]
  bar = tab.bounding_box(css(".unwound ol")).width
  expect tab.bounding_boxes(css(".unwound li"))[1].width.is_near(bar * 72.0 / 861.0, 1.0)
}

test "the reel shows the stripes from the hub outward, and the cocoon loses them" {
  tab = open_paused_room()
  tab.click(unwind_juno)
  wait(1s)
  rosehip_band = xy(165, 177)
  expect feed_seen(color_in(tab, "#reel", reel_pane, rosehip_band)) == "Rosehip"
  crank(tab, 5)
  wait(1s)

  // The thread runs in straight lines between the spokes, at 0.866 of its radius.
  seen = [90.0, 240.0, 370.0, 520.0, 800.0].map(meters => {
    radius = 0.866 * (38.0 + 90.0 * meters / 861.0)
    feed_seen(color_in(tab, "#reel", reel_pane, hub + xy(0, radius)))
  })

  expect seen == ["Honey", "Ember", "Rosehip", "Dusk", "nothing"]
  expect feed_seen(color_in(tab, "#reel", reel_pane, rosehip_band)) == "nothing"
}

test "a cocoon that's left half unwound waits as it was, and the room waits for the reel" {
  tab = open_room()
  tab.click(unwind_juno)
  spinning = status_of(tab, "miso")
  tab.click("Wind it for me")
  wait(3s)
  tab.click("Stop winding")
  so_far = text_of(tab, ".unwound p")
  wait(2s)
  expect status_of(tab, "miso") == spinning and so_far != "Unwound 0 m"
  tab.click("Leave it for later")
  wait(2s)
  expect status_of(tab, "miso") != spinning
  tab.click(unwind_juno)
  expect text_of(tab, ".unwound p") == so_far
}

test "a finger opens a cocoon, and cranking past its end leaves the skein in view" {
  tab = open_paused_room()
  cocoon = pixel(tab, "#stand", stand_pane, xy(650, 130))
  tab.finger_down(css("#stand"), cocoon.x, cocoon.y)
  tab.finger_up()
  wait(1s)
  crank(tab, 6)
  point_round_hub(tab, 0.0)
  tab.pointer_down()
  for step in 1..=3 { point_round_hub(tab, F64(step) * 0.35) }
  tab.point_at(css("dialog"), -40.0, 200.0)
  tab.pointer_up()
  expect tab.texts(css(".legend li")) == junos_stripes
}

test "two fingers that spread on the reel don't turn it" {
  tab = open_paused_room()
  tab.click(unwind_juno)
  for distance in [100.0, 108.0, 116.0, 124.0] {
    for finger in [1, 2] {
      at = near_hub(tab, F64(finger) / 2.0, distance)
      if distance == 100.0 {
        tab.finger_down(css("#reel"), at.x, at.y, finger: finger)
      } else {
        tab.finger_move(css("#reel"), at.x, at.y, finger: finger)
      }
    }
  }

  expect text_of(tab, ".unwound p") == "Unwound 0 m"
}

type Meddling = second_finger_moves | second_finger_lifts | mouse_passes

test "only the finger that took hold of the reel turns it, or lets go of it" {
  tab = open_paused_room()
  tab.click(unwind_juno)
  (reel, meddling) = (css("#reel"), Meddling.all[each(0..3)])
  start = near_hub(tab, 0.0, 100.0)
  tab.finger_down(reel, start.x, start.y)
  for step in 1..=3 {
    other = near_hub(tab, 0.4 * F64(step), 60.0)
    match meddling {
      :second_finger_moves if step > 1 => tab.finger_move(reel, other.x, other.y, finger: 2)
      :second_finger_moves | :second_finger_lifts => {
        tab.finger_down(reel, other.x, other.y, finger: 2)
      }
      :mouse_passes => tab.point_at(reel, other.x, other.y)
    }

    if meddling == :second_finger_lifts { tab.finger_up(finger: 2) }
    at = near_hub(tab, F64(step) / 3.0 + 0.004, 100.0)
    tab.finger_move(reel, at.x, at.y)
  }

  expect tab.texts(css(".unwound li")) == ["Honey 129 m"]
}

// A button that's let go in another window is never reported.
test "the reel is let go when the window loses the focus" {
  tab = open_paused_room()
  tab.click(unwind_juno)
  point_round_hub(tab, 0.0)
  tab.pointer_down()
  tab.hide()
  tab.show()
  point_round_hub(tab, 0.4)
  expect text_of(tab, ".unwound p") == "Unwound 0 m"
}

test "at one frame a second, winding by itself takes forty seconds and not ten" {
  set_time_limit(120s)
  tab = open_paused_room()
  tab.set_frame_rate(1)
  tab.click(unwind_juno)
  tab.click("Wind it for me")
  wait(35s)
  expect tab.is_visible("Stop winding")
  wait(10s)
  expect tab.texts(css(".legend li")) == junos_stripes
}
