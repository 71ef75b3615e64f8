// Clearing used-up skeins from the shelf.
import test_tabs { BrowserTab, css, wait }
import ./helpers/driving {
  open_loom, open_paused_farm, open_room, plan_piece, text_of, weave_piece,
}
import ./helpers/farms {
  farm_with_handkerchief, farm_with_misos, farm_with_two_ribbons, juno, miso, played_farm, weave,
}
import ./helpers/pixels { row_begins }
import ./helpers/saving { miscounted, save_of, saved_farm, store_save }
import ./rules/cocoon { Skein }
import ./rules/family { Name }
import ./rules/farm { Farm }
import ./rules/loom { Plan }
import ./rules/thread { Stretch }

with test_tabs

const clear_one = "Clear away 1 used-up skein"

fn shelf_buttons(tab: BrowserTab) -> List<Text> { tab.texts(css(".shelf header button")) }

fn weave_ribbon(tab: BrowserTab, weave_name: Str, warp: [Str], weft: [Str]) {
  tab.click("Open the loom")
  plan_piece(tab, "Ribbon", weave_name, warp, weft)
  weave_piece(tab)
  tab.click("Put it on the shelf")
}

fn expect_juno_cleared(tab: BrowserTab) {
  expect text_of(tab, ".shelf li strong") == "Miso" and shelf_buttons(tab) == ["Open the loom"]
  expect text_of(tab, ".shelf small") == "1 skein, 1,050 m of silk, 711 m left"
}

test "there's no button while every skein has silk left" {
  tab = open_paused_farm(if each(true, false) { played_farm() } else { farm_with_handkerchief() })
  expect shelf_buttons(tab) == ["Open the loom"]
}

test "a skein that two ribbons use up is cleared by keyboard, and they stay as they were" {
  set_time_limit(240s)
  tab = open_paused_farm(played_farm())
  weave_ribbon(tab, "Twill", ["Juno"], ["Juno"])
  weave_ribbon(tab, "Basket", ["Juno", "Miso"], ["Miso"])
  before = saved_farm(tab)
  tab.click(clear_one)
  tab.click("Keep them")
  expect text_of(tab, ".shelf small") == "2 skeins, 1,911 m of silk, 711 m left"
  expect saved_farm(tab) == before and tab.is_focused(clear_one)

  tab.press("enter")
  expect tab.is_focused("Keep them")
  for key in ["tab", "enter"] { tab.press(key) }
  expect tab.is_focused("Open the loom")
  after = saved_farm(tab)
  expect (after.tree, after.worms, after.frame, after.cocoons, after.loom)
    == (before.tree, before.worms, before.frame, before.cocoons, before.loom)
  for _ in 0..2 {
    expect_juno_cleared(tab)
    tab.click("Look at Ribbon 1")
    expect row_begins(tab, "#cloth", :ribbon, 0) == "Honey Honey Rosehip Rosehip"
    tab.press("escape")
    tab.click("Look at Ribbon 2")
    expect row_begins(tab, "#cloth", :ribbon, 0) == "Rain Rain Plain Plain"
    expect tab.texts(css(".warp li"))[0] == "Juno, meters 601 to 861 Rain 128 m, Jade 133 m"
    tab.reload()
  }
}

test "Escape keeps them too" {
  tab = open_paused_farm(farm_with_two_ribbons())
  tab.click(clear_one)
  tab.press("escape")
  expect saved_farm(tab).skeins == played_farm().skeins and tab.is_focused(clear_one)
}

test "a skein with nothing left isn't counted while unpicking could give some back" {
  tab = open_loom(farm_with_two_ribbons(rows: 74))
  expect text_of(tab, ".shelf li") == "Miso 711 m left of 1,050 m | Juno 0 m left of 861 m"
  expect shelf_buttons(tab) == ["Open the loom"]
  tab.click("Throw the shuttle")
  expect shelf_buttons(tab) == ["Open the loom", clear_one]
}

test "skeins that aren't showing are counted, and the others close up in order" {
  names = List.filled_by(14, i => Name { family: :bao, generation: i + 1 })
  stripes = [Stretch { dye: :rain, meters: 300 }]
  var farm = Farm.rescued(names.map(spinner => Skein { spinner, shape: :round, stripes }))
  weave(edit farm, Plan { warp: [names[0]], weft: [names[2]] })
  weave(edit farm, Plan { warp: [names[12]], weft: [names[8]] })
  tab = open_paused_farm(farm)
  tab.click("Clear away 4 used-up skeins")
  tab.click("Clear away")
  expect tab.texts(css(".shelf li strong"))
    == ["XIV", "XII", "XI", "X", "VIII", "VII", "VI", "V", "IV", "II"].map(it => "Bao {it}")
  expect text_of(tab, ".shelf small") == "10 skeins, 3,000 m of silk"
  expect not tab.is_visible("Show older skeins")
}

test "clearing the last skein leaves the hint, the cloths and the egg" {
  set_time_limit(120s)
  var farm = farm_with_misos(4)
  names = farm.skeins.map(skein => skein.spinner)
  weave(edit farm, Plan { kind: :scarf, warp: names[..2], weft: names[1..] })
  farm.clear_away(names)
  tab = open_paused_farm(farm)
  weave_ribbon(tab, "Tabby", ["Miso IV"], ["Miso IV"])
  tab.click(clear_one)
  tab.click("Clear away")
  for _ in 0..2 {
    expect text_of(tab, ".shelf .hint") == "Unwind a cocoon, and its skein will lie here."
    expect text_of(tab, ".cloths strong") == "Ribbon 1 | Scarf 1" and tab.is_visible("Hatch Miso V")
    tab.reload()
  }

  tab.click("Look at Ribbon 1")
  expect text_of(tab, ".sources strong")
    == "Miso IV, meters 451 to 750 | Miso IV, meters 751 to 1,050"
}

test "another window loses the skein too, even from its close-up, and doesn't save it back" {
  set_time_limit(120s)
  (first, second) = (open_paused_farm(farm_with_two_ribbons()), open_room())
  if each(true, false) { second.click("Look at Juno's skein") }
  first.click(clear_one)
  first.click("Clear away")
  expect_juno_cleared(second)
  second.click("Hatch Miso II")
  for tab in [first, second] {
    tab.reload()
    expect_juno_cleared(tab)
  }

  expect saved_farm(first).worm(:miso).stage != :egg
}

test "two windows can ask at once, and either answer in the second is harmless" {
  (first, second) = (open_paused_farm(farm_with_two_ribbons()), open_room())
  for tab in [first, second] { tab.click(clear_one) }
  first.click("Clear away")
  second.click(each("Clear away", "Keep them"))
  for tab in [first, second] {
    expect_juno_cleared(tab)
    expect tab.is_focused("Open the loom")
  }

  expect saved_farm(second).cleared == [juno]
}

test "a skein that's used up elsewhere while the question is open isn't cleared" {
  var farm = Farm.rescued(farm_with_misos(4).skeins + played_farm().skeins)
  weave(edit farm, Plan { kind: :handkerchief, warp: [juno], weft: [juno, miso] })
  tab = open_paused_farm(farm)
  tab.click(clear_one)
  weave(edit farm, Plan { warp: [miso], weft: [miso, miso.child()] })
  store_save(tab, save_of(farm, revision: 50), is_heard: each(true, false))
  tab.click("Clear away")
  expect text_of(tab, ".shelf li strong") == "Miso IV | Miso III | Miso II | Miso"
  expect shelf_buttons(tab) == ["Open the loom", clear_one] and tab.is_focused("Open the loom")
}

test "a late save from the window that kept time before brings no skein back" {
  before = farm_with_two_ribbons()
  (first, second) = (open_paused_farm(before), open_room())
  first.click(clear_one)
  first.click("Clear away")
  second.close()
  store_save(first, save_of(before, revision: 2))
  first.reload()
  expect_juno_cleared(first)
}

test "a skein stays cleared while full storage still holds the damaged save that it came from" {
  tab = open_paused_farm(played_farm())
  store_save(tab, miscounted(save_of(farm_with_two_ribbons(), revision: none)), is_heard: false)
  tab.set_storage_full(true)
  tab.click("Gentle")
  tab.click(clear_one)
  tab.click("Clear away")
  wait(3s)
  expect_juno_cleared(tab)
  expect tab.count(css(".shelf .alert")) == 1
}
