import test_tabs { css, open_tab, wait }
import ./art/brush { xy }
import ./art/mulberry { leaf_center }
import ./helpers/driving { drag, meals_of, open_farm, open_paused_room, open_room, text_of, unwind }
import ./helpers/farms { farm_ready_to_spin }
import ./rules/frame { Kit }

with test_tabs

test "the README's first two skeins come out as it says" {
  set_time_limit(120s)
  tab = open_paused_room()
  unwind(tab, "Juno's round cocoon")
  tab.click("Put it on the shelf")
  expect text_of(tab, ".shelf small") == "1 skein, 861 m of silk"

  for button in ["Jade", "Feed Bao", "Feed Bao", "Wide cross", "Brisk"] { tab.click(button) }
  expect tab.is_disabled("Feed Bao")
  wait(1m)
  unwind(tab, "Bao's round cocoon")
  expect tab.texts(css(".legend li")).last()?.starts_with("Jade") == true
}

test "the tree regrows, except while the room is paused or hidden" {
  set_time_limit(120s)
  tab = open_tab("/")
  tab.set_frame_rate(4)
  expect tab.texts(css(".leaf-count")) == ["18 leaves"]
  tab.click("Pause")
  wait(50s)
  tab.click("Brisk")
  tab.hide()
  wait(50s)
  tab.show()
  wait(12s)
  expect tab.texts(css(".leaf-count")) == ["18 leaves"]

  // Five were picked 30 seconds before the page opened, so they're back after 40 more.
  wait(2s)
  expect tab.texts(css(".leaf-count")) == ["23 leaves"]
}

test "at one frame a second, the room runs at a quarter of its pace" {
  set_time_limit(120s)
  tab = open_room()
  tab.set_frame_rate(1)
  wait(150s)
  expect tab.texts(css(".leaf-count")) == ["18 leaves"]
  wait(20s)
  expect tab.texts(css(".leaf-count")) == ["23 leaves"]
}

test "it fits a phone and a tablet, and a leaf can still be dragged from pane to pane" {
  tab = open_paused_room()
  tab.resize(each(360, 800), 1100)
  expect not tab.overflows_horizontally(css("html"))
  drag(tab, leaf_center(5), xy(734, 550))
  expect meals_of(tab, "tansy").size == 6
  tab.click("Unwind Juno's round cocoon")
  expect not tab.overflows_horizontally(css("dialog"))
}

test "it stands up to random use" {
  set_time_limit(120s)
  open_paused_room().run_random_steps(40)
}

test "five spin at once, and each strand of a double gives its own skein" {
  set_time_limit(120s)
  var farm = farm_ready_to_spin()
  for kit in [Kit.cross, Kit.star, Kit.fork, Kit.cross] { farm.add_kit(kit) }
  tab = open_farm(farm)
  tab.click("Brisk")
  wait(17s)
  tab.click("Pause")
  expect tab.texts(css(".chores .primary")).sorted() == [
    "Unwind Bao's round cocoon",
    "Unwind Juno's flat sheet",
    "Unwind Miso's tangled double",
    "Unwind Pip's tangled double",
    "Unwind Tansy's round cocoon",
  ]

  for cocoon in ["Pip's tangled double", "Miso's tangled double"] {
    tab.click("Unwind {cocoon}")
    spun = tab.texts(css(".spun li"))
    tab.click("Wind it for me")

    // Any other cocoon would be done in ten seconds.
    wait(12s)
    expect tab.is_visible("Stop winding")
    wait(4s)
    expect spun.size >= 8 and tab.texts(css(".legend li")) == spun
    tab.click("Put it on the shelf")
  }

  expect tab.texts(css(".shelf li strong")) == ["Miso", "Pip"]
}
