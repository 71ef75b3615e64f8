// Opening the page, using it as a person would, and reading its words.
import test_tabs { BrowserTab, css, open_blank_tab, open_tab, wait }
import ../art/brush { Vector, xy }
import ../art/room { stand_pane, tree_pane }
import ../rules/farm { Farm }
import ./pixels { pixel }
import ./saving { save_of, store_save }

// Few frames make a long wait quick, and this many a second are enough for the room to keep time.
const frame_rate = 4

// A new room, or another window on the one that's saved.
pub fn open_room() -> BrowserTab {
  tab = open_tab("/")
  tab.set_frame_rate(frame_rate)
  tab
}

// `phone` is the width and height of a touch screen.
pub fn open_save(save: Str, phone: (Int, Int)? = none) -> BrowserTab {
  tab = open_blank_tab()
  if phone is some((width, height)) {
    tab.add_touch_screen()
    tab.resize(width, height)
  }

  store_save(tab, save)
  tab.visit("/")
  tab.set_frame_rate(frame_rate)
  tab
}

// The first change that's made to it is saved as revision 2.
pub fn open_farm(farm: Farm, phone: (Int, Int)? = none) -> BrowserTab {
  open_save(save_of(farm, revision: 1), phone: phone)
}

pub fn open_paused_room() -> BrowserTab {
  tab = open_room()
  tab.click("Pause")
  tab
}

pub fn open_paused_farm(farm: Farm) -> BrowserTab {
  tab = open_farm(farm)
  tab.click("Pause")
  tab
}

pub fn open_loom(farm: Farm) -> BrowserTab {
  tab = open_farm(farm)
  tab.click("Open the loom")
  tab
}

// A new room, paused once Miso's sheet is ready to be unwound as well as Juno's cocoon.
pub fn open_room_with_two_cocoons() -> BrowserTab {
  tab = open_room()
  tab.click("Brisk")
  wait(15s)
  tab.click("Pause")
  tab
}

// A new room, paused once the tree is full again and those on the tray are hungry.
pub fn open_hungry_room() -> BrowserTab {
  tab = open_room()
  tab.click("Brisk")
  wait(30s)
  tab.click("Pause")
  wait(1s)
  expect meals_of(tab, "tansy").size == 5 and meals_of(tab, "bao").size == 13
  expect text_of(tab, ".leaf-count") == "24 leaves"
  tab
}

pub fn text_of(tab: BrowserTab, selector: Str) -> Text { tab.texts(css(selector)).join(" | ") }

pub fn status_of(tab: BrowserTab, family: Str) -> Text { text_of(tab, ".worm.{family} p") }

// The feeds of the leaves that a silkworm has been served.
pub fn meals_of(tab: BrowserTab, family: Str) -> List<Text> {
  places = List.filled_by(15, i => css(".{family} .meals li:nth-child({i + 1})"))
  places.filter_map(place => tab.attribute(place, "title"))
}

// Their names. It expects every silkworm to be an egg, as after a rescue.
pub fn five_eggs(tab: BrowserTab) -> List<Text> {
  expect tab.count(css(".worm p", text: "An egg, ready when you are")) == 5
  tab.texts(css(".worm h2")).map(title => "{title.cut_text(" spins").0}")
}

pub fn rescue_notice(rescued: Str) -> Text {
  "The saved room was damaged, so this is a new one. {rescued} rescued."
}

// The canvas that shows a place in the room, and the pixel that it's at.
fn on_screen(tab: BrowserTab, place: Vector) -> (Text, Vector) {
  (canvas, pane) = if place.x < stand_pane.left {
    ("#tree", tree_pane)
  } else {
    ("#stand", stand_pane)
  }

  (css(canvas), pixel(tab, canvas, pane, place))
}

// Moves the pointer to a place in the room.
pub fn point(tab: BrowserTab, place: Vector) {
  (canvas, at) = on_screen(tab, place)
  tab.point_at(canvas, at.x, at.y)
}

pub fn swipe(tab: BrowserTab, from: Vector, to: Vector) {
  ((first, start), (last, end)) = (on_screen(tab, from), on_screen(tab, to))
  tab.finger_down(first, start.x, start.y)
  tab.finger_move(last, end.x, end.y)
  tab.finger_up()
}

pub fn drag(tab: BrowserTab, from: Vector, to: Vector) {
  point(tab, from)
  tab.pointer_down()
  point(tab, to)
  tab.pointer_up()
}

pub fn tap(tab: BrowserTab, place: Vector) { drag(tab, place, place) }

pub fn unwind(tab: BrowserTab, cocoon: Str) {
  tab.click("Unwind {cocoon}")
  tab.click("Wind it for me")
  wait(16s)
}

// Fills in the planner, which has to be open with no skeins chosen.
pub fn plan_piece(tab: BrowserTab, kind: Str, weave_name: Str, warp: [Str], weft: [Str]) {
  tab.click(kind)
  tab.click(weave_name)
  for (side, names) in [("warp", warp), ("weft", weft)] {
    for name in names {
      tab.click("Add a skein to the {side}")
      offered = tab.texts(css("[role=option] strong"))
      index = offered.find_where(it => it == name) else panic("{name} isn't offered")
      tab.click(css("[role=option]:nth-child({index + 1})"))
    }
  }
}

pub fn weave_piece(tab: BrowserTab) {
  tab.click("Set up the loom")
  tab.click("Weave it for me")
  wait(15s)
}
