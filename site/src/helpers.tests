// What the page tests share.
import test_tabs { BrowserTab, css, open_tab }

// Few frames make a long wait quick, and four a second are enough for the room to keep time.
pub fn open_room() -> BrowserTab {
  tab = open_tab("/")
  tab.set_frame_rate(4)
  tab
}

pub fn open_paused_room() -> BrowserTab {
  tab = open_room()
  tab.click("Pause")
  tab
}

pub fn text_of(tab: BrowserTab, selector: Str) -> Text { tab.texts(css(selector)).join(" | ") }

pub fn status_of(tab: BrowserTab, family: Str) -> Text { text_of(tab, ".worm.{family} p") }

// The feeds of the leaves that a silkworm has been served.
pub fn meals_of(tab: BrowserTab, family: Str) -> List<Text> {
  places = List.filled_by(15, i => css(".{family} .meals li:nth-child({i + 1})"))
  places.filter_map(place => tab.attribute(place, "title"))
}
