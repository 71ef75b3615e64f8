// Where the keyboard's focus goes when a close-up closes, or a button goes.
import test_tabs { BrowserTab, css, wait }
import ./helpers/driving { open_paused_farm, open_room_with_two_cocoons }
import ./helpers/farms { farm_with_misos, miso, weave }
import ./rules/family { Name }
import ./rules/loom { Plan }

with test_tabs

fn unwind_by_keys(tab: BrowserTab, button: Str) {
  tab.press_in(button, "enter")
  tab.press("enter")
  wait(16s)
}

test "after each skein goes on the shelf, the keyboard is at the next thing to do" {
  set_time_limit(120s)
  tab = open_room_with_two_cocoons()
  unwind_by_keys(tab, "Unwind Juno's round cocoon")
  tab.press("enter")
  expect tab.is_focused("Unwind Miso's flat sheet")
  unwind_by_keys(tab, "Unwind Miso's flat sheet")
  tab.press("escape")
  expect tab.is_focused("Give everyone a leaf")
}

type Closing = button | escape | click_outside

fn close(tab: BrowserTab, closing: Closing, button: Str) {
  match closing {
    :button => tab.press_in(button, "enter")
    :escape => tab.press("escape")
    :click_outside => {
      tab.point_at(css("dialog"), -40.0, 200.0)
      tab.pointer_down()
      tab.pointer_up()
    }
  }
}

test "however a close-up closes, the focus is on its button, or else on the first that's left" {
  set_time_limit(120s)
  tab = open_room_with_two_cocoons()
  closing = Closing.all[each(0..3)]
  for (button, next) in [
    ("Unwind Miso's flat sheet", "Unwind Juno's round cocoon"),
    ("Unwind Juno's round cocoon", "Give everyone a leaf"),
  ] {
    tab.press_in(button, "enter")
    close(tab, closing, "Leave it for later")
    expect tab.is_focused(button)
    unwind_by_keys(tab, button)
    close(tab, closing, "Put it on the shelf")
    expect tab.is_focused(next)
    tab.press_in("Look at Miso's skein", "enter")
    close(tab, closing, "Put it on the shelf")
    expect tab.is_focused("Look at Miso's skein")
  }
}

fn open_shelf(skeins: Size, ribbons: Size = 0) -> BrowserTab {
  var farm = farm_with_misos(skeins)
  for i in 0..ribbons {
    name = Name { ..miso, generation: i + 1 }
    weave(edit farm, Plan { warp: [name], weft: [name] })
  }

  open_paused_farm(farm)
}

fn expect_focused_on_screen(tab: BrowserTab, label: Str, screen_height: F64) {
  box = tab.bounding_box(label)
  expect tab.is_focused(label) and box.y > -1.0 and box.y + box.height < screen_height + 1.0
}

test "the last press for older skeins or cloths takes the focus to the one that it has shown" {
  set_time_limit(120s)
  tab = open_shelf(11, ribbons: 7)
  tab.resize(1280, 800)
  tab.press_in("Show older skeins", "enter")
  expect_focused_on_screen(tab, "Look at Miso's skein", 800.0)
  tab.press_in("Show older cloths", "enter")
  expect_focused_on_screen(tab, "Look at Ribbon 1", 800.0)
}

test "on any shelf, the focus stays on the button for older ones, then goes to the first of them" {
  set_time_limit(240s)
  (is_cloth, count) = each((false, 20), (false, 21), (false, 33), (true, 12), (true, 16))
  (button, at_a_time) = if is_cloth { ("Show older cloths", 6) } else { ("Show older skeins", 10) }
  tab = open_shelf(count, ribbons: if is_cloth { count } else { 0 })
  (width, height) = each((1280, 800), (390, 600))
  tab.resize(width, height)
  tab.focus(button)
  var hidden = count - at_a_time
  while hidden > at_a_time {
    tab.press("enter")
    expect tab.is_focused(button)
    hidden -= at_a_time
  }

  tab.press("enter")
  first = if is_cloth {
    "Ribbon {hidden}"
  } else {
    "{Name { ..miso, generation: hidden }.text()}'s skein"
  }

  expect_focused_on_screen(tab, "Look at {first}", F64(height))
}
