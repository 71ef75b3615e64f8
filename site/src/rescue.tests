// What the page makes of a damaged save.
import json
import test_tabs { BrowserTab, css, wait }
import ./helpers/driving {
  meals_of, open_room, open_room_with_two_cocoons, open_save, text_of, unwind,
}
import ./helpers/farms {
  farm_with_handkerchief, farm_with_juno_cleared, farm_with_two_ribbons, juno, junos_stripes, miso,
  played_farm, weave,
}
import ./helpers/pixels { expect_first_handkerchief }
import ./helpers/saving {
  current_save, edited, miscounted, save_around, save_of, saved_farm, store_save, unread_key,
  with_junos_skein_spoiled,
}
import ./rules/loom { Plan }
import ./rules/opening { opening_farm }

with test_tabs

fn honest_save() -> Text { save_of(played_farm()) }

fn notice(rescued: Str) -> Text {
  "The saved room was damaged, so this is a new one. {rescued} rescued."
}

fn eggs(tab: BrowserTab) -> List<Text> {
  expect tab.count(css(".worm p", text: "An egg, ready when you are")) == 5
  tab.texts(css(".worm h2")).map(title => "{title.cut_text(" spins").0}")
}

fn expect_both_rescued(tab: BrowserTab) {
  expect text_of(tab, ".shelf small") == "2 skeins, 1,911 m of silk"
  expect text_of(tab, ".shelf li")
    == "Miso 1,050 m from a flat sheet | Juno 861 m from a round cocoon"
  expect eggs(tab) == ["Miso II", "Pip", "Juno II", "Tansy", "Bao"]
  expect text_of(tab, ".leaf-count") == "24 leaves"
  expect current_save(tab).contains(`"twigs":[]`)
}

test "one wrong number costs no skein, and the room goes on from the shelf" {
  set_time_limit(240s)
  played = open_room_with_two_cocoons()
  for cocoon in ["Juno's round cocoon", "Miso's flat sheet"] {
    unwind(played, cocoon)
    played.click("Put it on the shelf")
  }

  damaged = miscounted(current_save(played))
  played.close()
  tab = open_save(damaged)
  expect_both_rescued(tab)
  wait(1m)
  expect tab.is_visible(notice("2 skeins were"))
  tab.click("Dismiss")
  tab.reload()
  expect_both_rescued(tab)
  expect not tab.is_visible(notice("2 skeins were"))
  tab.click("Look at Juno's skein")
  expect tab.texts(css(".legend li")) == junos_stripes
  tab.press("escape")

  tab.click("Wide cross")
  tab.click("Hatch Juno II")
  for _ in 0..15 { tab.click("Feed Juno II") }
  tab.click("Brisk")
  wait(1m)
  unwind(tab, "Juno II's round cocoon")
  expect text_of(tab, ".shelf small") == "3 skeins, 2,772 m of silk"
  expect tab.stored(:local, unread_key) == damaged
}

test "a skein that can't be read is left out, and its family starts again" {
  tab = open_save(with_junos_skein_spoiled(honest_save()))
  expect text_of(tab, ".shelf li") == "Miso 1,050 m from a flat sheet"
  expect eggs(tab) == ["Miso II", "Pip", "Juno", "Tansy", "Bao"]
  expect tab.is_visible(notice("1 skein was"))
}

test "with nothing to rescue, the ordinary new room opens, and says so" {
  damaged = each(
    "{honest_save().first_bytes(honest_save().size / 2)}",
    edited(honest_save(), "stripes", "strips"),
  )
  tab = open_save(damaged)
  expect tab.is_visible(notice("No skeins were"))
  expect tab.is_visible("Unwind Juno's round cocoon") and tab.count(css(".shelf li")) == 0
  expect tab.stored(:local, unread_key) == damaged
}

// Wrong values, wrong types, and names that are lost or repeated, at each level of a save.
const damages: List<(Text, Text)> = [
  (`"revision":7`, `"revision":"seven"`),
  (`"revision":7`, `"revision":7,"farm":null`),
  (`"farm"`, `"barn"`),
  (`"tree"`, `"bush"`),
  (`"waits":[`, `"waits":[1e999,`),
  (`"molts":2`, `"molts":3`),
  (`"twigs":[`, `"twigs":[null,`),
  (`"cocoons":[]`, `"skeins":[]`),
  (`"skeins"`, `"skiens"`),
  (`"skeins":[`, `"skeins":[7,{},`),
]

test "whatever else is damaged, the skeins are saved again just as they were" {
  set_time_limit(120s)
  (before, after) = damages[each(0..damages.size)]
  tab = open_save(edited(honest_save(), before, after))
  expect_both_rescued(tab)
  expect saved_farm(tab).skeins == played_farm().skeins
  expect tab.stored(:local, unread_key) == edited(honest_save(), before, after)
}

test "the notice outlasts a reload, until it's dismissed" {
  tab = open_save(miscounted(honest_save()))
  tab.reload()
  expect tab.is_visible(notice("2 skeins were"))
}

test "a position in the billions is damage, and the page works" {
  tab = open_save(edited(honest_save(), `"x":650`, `"x":4000000000`))
  wait(1s)
  expect_both_rescued(tab)
  expect tab.is_visible(notice("2 skeins were"))
}

// Where the first number of each name starts, including any kind that's added later.
fn places_of_numbers(save: Str) -> List<Int> {
  var places = Map<Text, Int>()
  for at in 2..save.size {
    if save[at - 1] == ':' and save[at].is_digit() {
      name = save[..at - 2].cut_last('"').1 else panic("a name is in quotes")
      if not places.has(name) { places[name] = at }
    }
  }

  places.values()
}

test "a save is damaged if any kind of number in it is huge" {
  set_time_limit(120s)
  var farm = played_farm()
  for _ in 0..2 {
    farm.feed(:bao, farm.tree.first_leaf() else panic("there are 23"), :jade)
  }

  while farm.cocoons.is_empty() { farm.tick() }
  honest = save_of(farm)
  places = places_of_numbers(honest)
  start = places[each(0..places.size)]
  end = honest.bytes.skip(start, ascii_set("0123456789"))
  tab = open_save("{honest[..start]}72057594037927935{honest[end..]}")
  wait(1s)
  expect_both_rescued(tab)
}

test "the page works with the largest numbers that aren't damage" {
  set_time_limit(120s)
  farm = json.encode(opening_farm())
    .replace(`"meters":4`, `"meters":9500000`)
    .replace(`"generation":1}`, `"generation":999999998}`)
    .replace(`"generation":2}`, `"generation":999999999}`)
    .replace(`"picked":49`, "\"picked\":{49 + 75 * 999_999_997}")
    .replace(`"timer":0`, `"timer":999999999999000`)
    .replace(`"x":650`, `"x":960`)
  tab = open_save(save_around(farm, revision: 999_999_999_999_000))
  wait(3s)
  tab.click(css(".unwind"))
  tab.click("Wind it for me")
  wait(11s)
  tab.reload()

  // Half of Juno's eights were of four meters.
  expect text_of(tab, ".shelf small") == "1 skein, 997,500,441 m of silk"
  expect tab.count(css(".rescue")) == 0
}

test "a window that's open follows a room that another has rescued, and leaves its reel" {
  first = open_save(save_of(opening_farm()))
  first.click("Unwind Juno's round cocoon")
  damaged = with_junos_skein_spoiled(honest_save())
  store_save(first, damaged, is_heard: false)
  open_room().click("Dismiss")
  first.click("Gentle")
  wait(3s)
  expect eggs(first) == ["Miso II", "Pip", "Juno", "Tansy", "Bao"]
  expect first.count(css(".rescue")) == 0
}

test "an open room replaces a damaged save, unless that has a skein that it lacks" {
  has_skeins = each(true, false)
  tab = open_save(if has_skeins { honest_save() } else { save_of(opening_farm()) })
  store_save(tab, miscounted(honest_save()), is_heard: false)
  wait(3s)
  tab.reload()
  expect text_of(tab, ".shelf small") == "2 skeins, 1,911 m of silk"
  expect tab.is_visible("Feed Bao") == has_skeins
}

test "a cloth outlives a skein that can't be read, and the eggs follow it" {
  woven = farm_with_handkerchief()
  tab = open_save(with_junos_skein_spoiled(save_of(woven)))
  for _ in 0..2 {
    expect saved_farm(tab).loom == woven.loom and saved_farm(tab).skeins == woven.skeins[1..]
    expect tab.is_visible(notice("1 skein and 1 cloth were"))
    expect eggs(tab) == ["Miso II", "Pip", "Juno II", "Tansy", "Bao"]
    expect text_of(tab, ".shelf li") == "Miso 330 m left of 1,050 m"
    tab.reload()
  }

  tab.click("Look at Handkerchief 1")
  expect_first_handkerchief(tab, "#cloth")
}

test "a rescued skein is used up to the last meter that a rescued cloth took" {
  set_time_limit(120s)
  first_only = "Miso 1,050 m from a flat sheet | Juno 261 m left of 861 m"
  second_only = "Miso 711 m left of 1,050 m | Juno 0 m left of 861 m"
  finished = save_of(farm_with_two_ribbons())
  (damaged, cloths, skeins) = each(
    (edited(finished, `"basket"`, `"bucket"`), "Ribbon 1", first_only),
    (edited(finished, `"twill"`, `"twirl"`), "Ribbon 2", second_only),
    (miscounted(save_of(farm_with_two_ribbons(rows: 37))), "Ribbon 1", first_only),
  )
  tab = open_save(damaged)
  expect text_of(tab, ".cloths strong") == cloths and text_of(tab, ".shelf li") == skeins
  expect tab.is_visible(notice("2 skeins and 1 cloth were")) and saved_farm(tab).loom.work is none
  tab.click("Look at Juno's skein")
  expect tab.is_visible("Meters 1 to 600: lost with a damaged save") == (cloths == "Ribbon 2")
}

test "cloths are rescued even if no skein can be" {
  tab = open_save(edited(save_of(farm_with_two_ribbons()), "stripes", "strips"))
  expect tab.is_visible(notice("No skeins but 2 cloths were"))
  expect eggs(tab) == ["Miso II", "Pip", "Juno II", "Tansy", "Bao"]
  expect saved_farm(tab).loom == farm_with_two_ribbons().loom
}

test "a save whose loom has lost its name doesn't pass for an old one" {
  tab = open_save(edited(save_of(farm_with_two_ribbons()), `"loom"`, `"loon"`))
  expect tab.is_visible(notice("2 skeins and 2 cloths were"))
  expect saved_farm(tab).loom == farm_with_two_ribbons().loom
}

test "an open room replaces a damaged save, unless that has a cloth that it could keep" {
  woven = farm_with_two_ribbons()

  // The handkerchief has some of the same meters as each ribbon.
  (open, is_rescued) =
    each((played_farm(), true), (woven, false), (farm_with_handkerchief(), false))
  tab = open_save(save_of(open))
  store_save(tab, miscounted(save_of(woven)), is_heard: false)
  wait(3s)
  tab.reload()
  expect saved_farm(tab).loom == if is_rescued { woven.loom } else { open.loom }
  expect tab.is_visible(notice("2 skeins and 2 cloths were")) == is_rescued
}

test "a cleared skein isn't rescued, and its family's egg follows the cloths" {
  tab = open_save(miscounted(save_of(farm_with_juno_cleared())))
  expect tab.is_visible(notice("1 skein and 2 cloths were"))
  expect text_of(tab, ".shelf li") == "Miso 711 m left of 1,050 m"
  expect eggs(tab) == ["Miso II", "Pip", "Juno II", "Tansy", "Bao"]
}

test "where an open room meets a damaged save, a skein that either has cleared stays away" {
  set_time_limit(120s)
  (uncleared, cleared) = (farm_with_two_ribbons(), farm_with_juno_cleared())
  var with_more = copy uncleared
  weave(edit with_more, Plan { warp: [miso], weft: [miso] })
  (open, damaged, left, rescued) = each(
    (cleared, uncleared, 711, ""),
    (uncleared, cleared, 711, ""),
    (cleared, with_more, 111, notice("1 skein and 3 cloths were")),
    (played_farm(), cleared, 711, notice("1 skein and 2 cloths were")),
  )
  tab = open_save(save_of(open))
  store_save(tab, miscounted(save_of(damaged)), is_heard: false)
  wait(3s)
  tab.reload()
  expect text_of(tab, ".shelf li") == "Miso {left} m left of 1,050 m"
  expect text_of(tab, ".rescue p") == rescued and saved_farm(tab).cleared == [juno]
}

test "an open room keeps a used-up skein that a damaged save has lost, since nobody cleared it" {
  woven = farm_with_two_ribbons()
  tab = open_save(save_of(woven))
  damaged = with_junos_skein_spoiled(save_of(woven))
  store_save(tab, damaged, is_heard: false)
  wait(3s)
  expect saved_farm(tab).skeins == woven.skeins
}

test "a room that's paused or at the loom is saved over a damaged save" {
  set_time_limit(240s)
  tab = open_room_with_two_cocoons()
  unwind(tab, "Juno's round cocoon")
  tab.click("Put it on the shelf")
  (is_at_loom, is_heard, delay) =
    each((false, false, 10s), (false, false, 0s), (true, false, 10s), (false, true, 10s))
  if is_at_loom {
    tab.click("Gentle")
    tab.click("Open the loom")
  }

  damaged = miscounted(current_save(tab))
  store_save(tab, damaged, is_heard: is_heard)
  wait(delay)
  tab.reload()
  expect tab.count(css(".rescue")) == 0 and tab.is_visible("Unwind Miso's flat sheet")
  expect text_of(tab, ".shelf li") == "Juno 861 m from a round cocoon"
  expect ["pip", "tansy", "bao"].map(family => meals_of(tab, family).size) == [1, 5, 13]
  expect tab.stored(:local, unread_key) == damaged
}
