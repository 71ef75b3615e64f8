// A page that opens on a damaged save. open_room.tests has the rooms that were open already.
import json
import test_tabs { BrowserTab, css, wait }
import ./helpers/driving {
  five_eggs, open_room, open_room_with_two_cocoons, open_save, rescue_notice, text_of, unwind,
}
import ./helpers/farms {
  farm_with_handkerchief, farm_with_juno_cleared, farm_with_two_ribbons, junos_stripes, played_farm,
}
import ./helpers/pixels { expect_first_handkerchief }
import ./helpers/saving {
  current_save, edited, miscounted, save_around, save_of, saved_farm, unread_key,
  with_junos_skein_spoiled,
}
import ./rules/opening { opening_farm }

with test_tabs

fn honest_save() -> Text { save_of(played_farm()) }

fn expect_both_rescued(tab: BrowserTab) {
  expect text_of(tab, ".shelf small") == "2 skeins, 1,911 m of silk"
  expect text_of(tab, ".shelf li")
    == "Miso 1,050 m from a flat sheet | Juno 861 m from a round cocoon"
  expect five_eggs(tab) == ["Miso II", "Pip", "Juno II", "Tansy", "Bao"]
  expect text_of(tab, ".leaf-count") == "24 leaves"
  expect current_save(tab).contains(`"twigs":[]`)
}

test "one wrong number costs no skein, and the room goes on from the shelf" {
  set_time_limit(240s)
  played = open_room_with_two_cocoons()
  for cocoon in ["Juno's round cocoon", "Miso's flat sheet"] {
    unwind(played, cocoon)
    played.click("Put it on the shelf")
  }

  damaged = miscounted(current_save(played))
  played.close()
  tab = open_save(damaged)
  expect_both_rescued(tab)
  wait(1m)
  expect tab.is_visible(rescue_notice("2 skeins were"))
  tab.click("Dismiss")
  tab.reload()
  expect_both_rescued(tab)
  expect not tab.is_visible(rescue_notice("2 skeins were"))
  tab.click("Look at Juno's skein")
  expect tab.texts(css(".legend li")) == junos_stripes
  tab.press("escape")

  tab.click("Wide cross")
  tab.click("Hatch Juno II")
  for _ in 0..15 { tab.click("Feed Juno II") }
  tab.click("Brisk")
  wait(1m)
  unwind(tab, "Juno II's round cocoon")
  expect text_of(tab, ".shelf small") == "3 skeins, 2,772 m of silk"
  expect tab.stored(:local, unread_key) == damaged
}

test "a skein that can't be read is left out, and its family starts again" {
  tab = open_save(with_junos_skein_spoiled(honest_save()))
  expect text_of(tab, ".shelf li") == "Miso 1,050 m from a flat sheet"
  expect five_eggs(tab) == ["Miso II", "Pip", "Juno", "Tansy", "Bao"]
  expect tab.is_visible(rescue_notice("1 skein was"))
}

test "with nothing to rescue, the ordinary new room opens, and says so" {
  damaged = each(
    "{honest_save().first_bytes(honest_save().size / 2)}",
    edited(honest_save(), "stripes", "strips"),
  )
  tab = open_save(damaged)
  expect tab.is_visible(rescue_notice("No skeins were"))
  expect tab.is_visible("Unwind Juno's round cocoon") and tab.count(css(".shelf li")) == 0
  expect tab.stored(:local, unread_key) == damaged
}

// Wrong values, wrong types, and names that are lost or repeated, at each level of a save.
const damages: List<(Text, Text)> = [
  (`"revision":7`, `"revision":"seven"`),
  (`"revision":7`, `"revision":7,"farm":null`),
  (`"farm"`, `"barn"`),
  (`"tree"`, `"bush"`),
  (`"waits":[`, `"waits":[1e999,`),
  (`"molts":2`, `"molts":3`),
  (`"twigs":[`, `"twigs":[null,`),
  (`"cocoons":[]`, `"skeins":[]`),
  (`"skeins"`, `"skiens"`),
  (`"skeins":[`, `"skeins":[7,{},`),
]

test "whatever else is damaged, the skeins are saved again just as they were" {
  set_time_limit(120s)
  (before, after) = damages[each(0..damages.size)]
  tab = open_save(edited(honest_save(), before, after))
  expect_both_rescued(tab)
  expect saved_farm(tab).skeins == played_farm().skeins
  expect tab.stored(:local, unread_key) == edited(honest_save(), before, after)
}

test "the notice outlasts a reload, until it's dismissed" {
  tab = open_save(miscounted(honest_save()))
  tab.reload()
  expect tab.is_visible(rescue_notice("2 skeins were"))
}

fn save_with_notice(fields: Str) -> Text { edited(honest_save(), `"farm"`, "{fields},\"farm\"") }

fn saved_notice(tab: BrowserTab) -> Text {
  "{current_save(tab).cut_text(json.encode(saved_farm(tab))).1 else panic("it has a farm")}"
}

test "a saved notice shows in every window, and is saved again until one dismisses it" {
  set_time_limit(120s)
  counts = `"rescued":2,"rescued_cloths":1`
  (first, second) = (open_save(save_with_notice(counts)), open_room())
  for tab in [first, second] {
    expect text_of(tab, ".rescue p") == rescue_notice("2 skeins and 1 cloth were")
  }

  second.click("Feed Pip")
  expect saved_notice(second) == ",{counts}}"
  second.click("Dismiss")
  for tab in [first, second] { expect tab.count(css(".rescue")) == 0 }
  expect saved_notice(second) == `,"rescued_cloths":1}`
}

test "a count of skeins alone is a notice, and a count of cloths alone is one that was dismissed" {
  (counts, notice) =
    each((`"rescued":2`, rescue_notice("2 skeins were")), (`"rescued_cloths":1`, ""))
  tab = open_save(save_with_notice(counts))
  expect text_of(tab, ".rescue p") == notice
  expect tab.is_visible("Feed Pip") and tab.stored(:local, unread_key) is none
}

test "a position in the billions is damage, and the page works" {
  tab = open_save(edited(honest_save(), `"x":650`, `"x":4000000000`))
  wait(1s)
  expect_both_rescued(tab)
  expect tab.is_visible(rescue_notice("2 skeins were"))
}

// Where the first number of each name starts, including any kind that's added later.
fn places_of_numbers(save: Str) -> List<Int> {
  var places = Map<Text, Int>()
  for at in 2..save.size {
    if save[at - 1] == ':' and save[at].is_digit() {
      name = save[..at - 2].cut_last('"').1 else panic("a name is in quotes")
      if not places.has(name) { places[name] = at }
    }
  }

  places.values()
}

test "a save is damaged if any kind of number in it is huge" {
  set_time_limit(120s)
  var farm = played_farm()
  for _ in 0..2 {
    farm.feed(:bao, farm.tree.first_leaf() else panic("there are 23"), :jade)
  }

  while farm.cocoons.is_empty() { farm.tick() }
  honest = save_of(farm)
  places = places_of_numbers(honest)
  start = places[each(0..places.size)]
  end = honest.bytes.skip(start, ascii_set("0123456789"))
  tab = open_save("{honest[..start]}72057594037927935{honest[end..]}")
  wait(1s)
  expect_both_rescued(tab)
}

test "the page works with the largest numbers that aren't damage" {
  set_time_limit(120s)
  farm = json.encode(opening_farm())
    .replace(`"meters":4`, `"meters":9500000`)
    .replace(`"generation":1}`, `"generation":999999998}`)
    .replace(`"generation":2}`, `"generation":999999999}`)
    .replace(`"picked":49`, "\"picked\":{49 + 75 * 999_999_997}")
    .replace(`"timer":0`, `"timer":999999999999000`)
    .replace(`"x":650`, `"x":960`)
  tab = open_save(save_around(farm, revision: 999_999_999_999_000))
  wait(3s)
  tab.click(css(".unwind"))
  tab.click("Wind it for me")
  wait(11s)
  tab.reload()

  // Half of Juno's eights were of four meters.
  expect text_of(tab, ".shelf small") == "1 skein, 997,500,441 m of silk"
  expect tab.count(css(".rescue")) == 0
}

test "a cloth outlives a skein that can't be read, and the eggs follow it" {
  woven = farm_with_handkerchief()
  tab = open_save(with_junos_skein_spoiled(save_of(woven)))
  for _ in 0..2 {
    expect saved_farm(tab).loom == woven.loom and saved_farm(tab).skeins == woven.skeins[1..]
    expect tab.is_visible(rescue_notice("1 skein and 1 cloth were"))
    expect five_eggs(tab) == ["Miso II", "Pip", "Juno II", "Tansy", "Bao"]
    expect text_of(tab, ".shelf li") == "Miso 330 m left of 1,050 m"
    tab.reload()
  }

  tab.click("Look at Handkerchief 1")
  expect_first_handkerchief(tab, "#cloth")
}

test "a rescued skein is used up to the last meter that a rescued cloth took" {
  set_time_limit(120s)
  first_only = "Miso 1,050 m from a flat sheet | Juno 261 m left of 861 m"
  second_only = "Miso 711 m left of 1,050 m | Juno 0 m left of 861 m"
  finished = save_of(farm_with_two_ribbons())
  (damaged, cloths, skeins) = each(
    (edited(finished, `"basket"`, `"bucket"`), "Ribbon 1", first_only),
    (edited(finished, `"twill"`, `"twirl"`), "Ribbon 2", second_only),
    (miscounted(save_of(farm_with_two_ribbons(rows: 37))), "Ribbon 1", first_only),
  )
  tab = open_save(damaged)
  expect text_of(tab, ".cloths strong") == cloths and text_of(tab, ".shelf li") == skeins
  expect tab.is_visible(rescue_notice("2 skeins and 1 cloth were"))
    and saved_farm(tab).loom.work is none
  tab.click("Look at Juno's skein")
  expect tab.is_visible("Meters 1 to 600: lost with a damaged save") == (cloths == "Ribbon 2")
}

test "cloths are rescued even if no skein can be" {
  tab = open_save(edited(save_of(farm_with_two_ribbons()), "stripes", "strips"))
  expect tab.is_visible(rescue_notice("No skeins but 2 cloths were"))
  expect five_eggs(tab) == ["Miso II", "Pip", "Juno II", "Tansy", "Bao"]
  expect saved_farm(tab).loom == farm_with_two_ribbons().loom
}

test "a save whose loom has lost its name doesn't pass for an old one" {
  tab = open_save(edited(save_of(farm_with_two_ribbons()), `"loom"`, `"loon"`))
  expect tab.is_visible(rescue_notice("2 skeins and 2 cloths were"))
  expect saved_farm(tab).loom == farm_with_two_ribbons().loom
}

test "a cleared skein isn't rescued, and its family's egg follows the cloths" {
  tab = open_save(miscounted(save_of(farm_with_juno_cleared())))
  expect tab.is_visible(rescue_notice("1 skein and 2 cloths were"))
  expect text_of(tab, ".shelf li") == "Miso 711 m left of 1,050 m"
  expect five_eggs(tab) == ["Miso II", "Pip", "Juno II", "Tansy", "Bao"]
}
