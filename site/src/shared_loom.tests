// Two windows at one loom, and a loom that can't be saved.
import json
import test_tabs { BrowserTab, css, wait }
import ./helpers/driving {
  open_loom, open_paused_farm, open_room, plan_piece, text_of, weave_piece,
}
import ./helpers/farms { farm_with_two_ribbons, juno, miso, played_farm, weave }
import ./helpers/saving { replaced_key, save_around, save_of, saved_farm, store_save }
import ./rules/loom { Plan }

with test_tabs

test "a plan in one window is short once the other has woven its silk" {
  set_time_limit(120s)
  first = open_loom(played_farm())
  plan_piece(first, "Handkerchief", "Tabby", ["Juno"], ["Miso"])
  second = open_room()
  second.click("Open the loom")
  plan_piece(second, "Ribbon", "Twill", ["Juno", "Miso"], ["Juno"])
  weave_piece(second)
  expect text_of(first, ".side header p") == "The warp is 459 m short. | The weft has its 720 m."
  expect first.is_disabled("Set up the loom")
  for tab in [first, second] {
    expect text_of(tab, ".cloths strong") == "Ribbon 1"
    expect text_of(tab, ".shelf li") == "Miso 1,050 m from a flat sheet | Juno 261 m left of 861 m"
  }
}

test "setting up goes by the silk that's left, even if the window hadn't heard of a change" {
  tab = open_loom(played_farm())
  (kind, warp_taken) = each(("Handkerchief", ""), ("Ribbon", "Juno, meters 301 to 600"))
  plan_piece(tab, kind, "Tabby", ["Juno"], ["Miso"])
  var elsewhere = played_farm()
  weave(edit elsewhere, Plan { warp: [juno], weft: [miso] })
  store_save(tab, save_of(elsewhere, revision: 50), is_heard: false)
  tab.fire_event("Set up the loom", "click")
  expect text_of(tab, ".warp.sources strong") == warp_taken
  expect saved_farm(tab).loom.cloths == elsewhere.loom.cloths
}

test "weaving by itself doesn't go on to a piece that has taken the first one's place" {
  tab = open_loom(farm_with_two_ribbons(rows: 74))
  var elsewhere = farm_with_two_ribbons()
  elsewhere.set_up(Plan { warp: [miso], weft: [miso] })
  elsewhere.throw_shuttle(74)
  tab.click("Weave it for me")
  store_save(tab, save_of(elsewhere, revision: 50), is_heard: false)
  wait(15s)
  expect saved_farm(tab).loom == elsewhere.loom and tab.count(css(".cloths li")) == 2
}

test "two windows that weave by turns, and by themselves, make one cloth" {
  set_time_limit(120s)
  first = open_loom(farm_with_two_ribbons(rows: 0))
  second = open_room()
  second.click("Open the loom")
  for tab in [first, second, second, first] { tab.click("Throw the shuttle") }
  for tab in [first, second] { expect text_of(tab, ".progress") == "4 of 75 rows woven" }

  // The first window's shuttle waits while the second is in use.
  first.click("Weave it for me")
  wait(1s)
  second.press("a")
  so_far = text_of(second, ".progress")
  wait(3s)
  expect text_of(first, ".progress") == so_far and so_far != "4 of 75 rows woven"
  second.click("Weave it for me")
  wait(2s)
  first.press("a")
  wait(15s)
  expect text_of(first, "dialog h2") == "Ribbon 2" and text_of(second, "dialog h2") == "The loom"
  expect saved_farm(first).loom == farm_with_two_ribbons().loom
}

test "a late save from the window that kept time before takes back no cloth" {
  before = farm_with_two_ribbons(rows: 74)
  (first, second) = (open_loom(before), open_room())
  first.click("Throw the shuttle")
  second.close()
  store_save(first, save_of(before, revision: 2))
  first.reload()
  expect text_of(first, ".cloths strong") == "Ribbon 2 | Ribbon 1"
}

test "a save from a window that's older than the loom takes back no cloth and no row" {
  woven = farm_with_two_ribbons(rows: 30)
  tab = open_paused_farm(woven)
  var fed = copy woven
  fed.hatch(:miso)
  tab.store(:local, replaced_key, save_of(woven, revision: none))
  without_loom = json.encode(fed).replace(",\"loom\":{json.encode(woven.loom)}", "")
  store_save(tab, save_around(without_loom, revision: 50))
  if each(true, false) { tab.reload() }
  tab.click("Feed Miso II")
  expect saved_farm(tab).loom == woven.loom

  // The text that was kept isn't used again once the save has a loom of its own.
  tab.click("Open the loom")
  tab.click("Unpick it")
  tab.reload()
  expect tab.count(css(".on-loom")) == 0 and text_of(tab, ".cloths strong") == "Ribbon 1"
}

test "a cloth that's finished while storage is full is kept, and saved once there's room" {
  tab = open_loom(farm_with_two_ribbons(rows: 74))
  tab.set_storage_full(true)
  tab.click("Throw the shuttle")
  tab.click("Put it on the shelf")
  expect tab.count(css(".shelf .alert")) == 1 and tab.count(css(".cloths li")) == 2
  tab.set_storage_full(false)
  wait(3s)
  expect saved_farm(tab).loom == farm_with_two_ribbons().loom
}

test "the loom stands up to random use" {
  set_time_limit(120s)
  tab = open_loom(if each(true, false) { played_farm() } else { farm_with_two_ribbons(rows: 73) })
  tab.run_random_steps(40)
}
