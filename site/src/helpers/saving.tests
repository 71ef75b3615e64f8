// The text of a save, ways to damage it, and the browser's storage. The keys and the fields are
// spelled out here, apart from the page's, so that a test notices if those change.
import json
import test_tabs { BrowserTab }
import ../rules/farm { Farm }

const save_key = "silk-room"
pub const unread_key = "{save_key}.unread"
pub const replaced_key = "{save_key}.replaced"

// The usual revision is that of a room that has been played in for a while.
pub fn save_of(farm: Farm, revision: Int? = 7) -> Text {
  save_around(json.encode(farm), revision: revision)
}

// This is for a farm that today's page wouldn't write.
pub fn save_around(farm_json: Str, revision: Int? = 7) -> Text {
  field = if revision is some(number) { "\"revision\":{number}," } else { "" }
  "\{{field}\"farm\":{farm_json}}"
}

pub fn edited(save: Str, before: Str, after: Str) -> Text {
  expect save.contains(before)
  save.replace(before, after)
}

// A save is damaged if its count of leaves picked isn't the number served, which in a new room is
// 49. Nothing else is harmed, so a rescue finds every skein and cloth.
pub fn miscounted(save: Str, picked: Int = 48) -> Text {
  served = json.parse(save).at("farm").at("tree").at("picked").decode<Int>()
  expect picked != served
  edited(save, "\"picked\":{served}", "\"picked\":{picked}")
}

// What's left isn't JSON, so a rescue finds nothing.
pub fn cut_short(save: Str) -> Text { save.first_bytes(100) }

// There's no such feed as mud, so a rescue finds everything but that skein.
pub fn with_junos_skein_spoiled(save: Str) -> Text {
  edited(save, `"stripes":[{"dye":"honey"`, `"stripes":[{"dye":"mud"`)
}

// As another window would, which this one may or may not hear of.
pub fn store_save(tab: BrowserTab, save: Str, is_heard: Bool = true) {
  tab.store(:local, save_key, save, is_heard: is_heard)
}

pub fn has_save(tab: BrowserTab) -> Bool { tab.stored(:local, save_key) is not none }

pub fn current_save(tab: BrowserTab) -> Text {
  tab.stored(:local, save_key) else panic("it has been saved")
}

pub fn saved_farm(tab: BrowserTab) -> Farm {
  json.parse(current_save(tab)).at("farm").decode<Farm>()
}
