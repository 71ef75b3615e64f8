import test_tabs { css, open_tab, wait }
import ./art/mulberry { leaf_center }
import ./art/brush { xy }
import ./helpers { drag, meals_of, open_paused_room }

with test_tabs

test "the tree regrows, except while the room is paused or hidden" {
  set_time_limit(120s)
  tab = open_tab("/")
  tab.set_frame_rate(4)
  expect tab.texts(css(".leaf-count")) == ["18 leaves"]
  tab.click("Pause")
  wait(50s)
  tab.click("Brisk")
  tab.hide()
  wait(50s)
  tab.show()
  wait(12s)
  expect tab.texts(css(".leaf-count")) == ["18 leaves"]

  // Five were picked 30 seconds before the page opened, so they're back after 40 more.
  wait(2s)
  expect tab.texts(css(".leaf-count")) == ["23 leaves"]
}

test "it fits a phone and a tablet, and a leaf can still be dragged from pane to pane" {
  tab = open_paused_room()
  tab.resize(each(360, 800), 1100)
  expect not tab.overflows_horizontally(css("html"))
  drag(tab, leaf_center(5), xy(734, 550))
  expect meals_of(tab, "tansy").size == 6
  tab.click("Unwind Juno's round cocoon")
  expect not tab.overflows_horizontally(css("dialog"))
}

test "it stands up to random use" {
  set_time_limit(120s)
  open_paused_room().run_random_steps(40)
}
