// Where the keyboard's focus goes when a close-up closes.
import test_tabs { BrowserTab, wait }
import ./helpers { open_room_with_two_cocoons }

with test_tabs

fn unwind_by_keys(tab: BrowserTab, button: Str) {
  tab.press_in(button, "enter")
  tab.press("enter")
  wait(16s)
}

test "after each skein goes on the shelf, the keyboard is at the next thing to do" {
  set_time_limit(120s)
  tab = open_room_with_two_cocoons()
  unwind_by_keys(tab, "Unwind Juno's round cocoon")
  tab.press("enter")
  expect tab.is_focused("Unwind Miso's flat sheet")
  unwind_by_keys(tab, "Unwind Miso's flat sheet")
  tab.press("escape")
  expect tab.is_focused("Give everyone a leaf")
}
