import test_tabs { css, open_tab, wait }

with test_tabs

test "the tree regrows, except while the room is paused or hidden" {
  set_time_limit(120s)
  tab = open_tab("/")
  tab.set_frame_rate(4)
  expect tab.texts(css(".leaf-count")) == ["18 leaves"]
  tab.click("Pause")
  wait(50s)
  tab.click("Brisk")
  tab.hide()
  wait(50s)
  tab.show()
  wait(12s)
  expect tab.texts(css(".leaf-count")) == ["18 leaves"]

  // Five were picked 30 seconds before the page opened, so they're back after 40 more.
  wait(2s)
  expect tab.texts(css(".leaf-count")) == ["23 leaves"]
}
