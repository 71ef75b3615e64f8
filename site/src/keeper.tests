import json
import test_tabs { BrowserTab, css, wait }
import ./helpers/driving {
  meals_of, open_paused_room, open_room, open_save, status_of, text_of, unwind,
}
import ./helpers/farms { juno }
import ./helpers/saving { current_save, edited, has_save, miscounted, save_of, store_save }

with test_tabs

test "meals, twigs, skeins and the bare stalks are all there after a reload" {
  set_time_limit(120s)
  tab = open_paused_room()
  tab.click("Feed Pip")
  tab.click("Star")
  unwind(tab, "Juno's round cocoon")
  tab.reload()
  expect meals_of(tab, "pip") == ["Plain", "Rosehip"] and text_of(tab, ".leaf-count") == "17 leaves"
  expect text_of(tab, ".twigs strong") == "2 corners are free"
  expect text_of(tab, ".shelf small") == "1 skein, 861 m of silk"
}

test "time that passes is saved too" {
  tab = open_room()
  wait(15s)
  tab.reload()
  expect status_of(tab, "pip") == "Waiting, 2 leaves from molt 2"
}

test "silk that has been spun is still there after a pause and a reload" {
  tab = open_room()
  tab.click("Brisk")
  wait(3900ms)
  tab.click("Pause")
  spun = status_of(tab, "miso")
  tab.reload()
  expect status_of(tab, "miso") == spun
}

type Leaving = reload | close | hide

test "however and whenever a tab is left, the next visit begins where it stopped" {
  set_time_limit(120s)
  tab = open_room()
  tab.click("Brisk")
  wait(each(1s, 3900ms))
  left = text_of(tab, ".worm p")
  leaving = each(Leaving.reload, Leaving.close, Leaving.hide)
  match leaving {
    :reload => tab.reload()
    :close => tab.close()
    :hide => tab.hide()
  }

  expect text_of(if leaving == :reload { tab } else { open_room() }, ".worm p") == left
}

test "two tabs share one room, and a cocoon that both unwind gives one skein" {
  set_time_limit(120s)
  (first, second) = (open_paused_room(), open_paused_room())
  first.click("Feed Pip")
  second.click("Jade")
  second.click("Feed Pip")
  expect meals_of(first, "pip") == ["Plain", "Rosehip", "Jade"]
  second.click("Unwind Juno's round cocoon")
  second.click("Wind it for me")
  unwind(first, "Juno's round cocoon")
  for tab in [first, second] {
    expect text_of(tab, ".shelf small") == "1 skein, 861 m of silk"
  }
}

test "a tab that missed another's save doesn't erase it" {
  tab = open_paused_room()
  var elsewhere = opening_farm()
  elsewhere.unwind(juno, 210)
  store_save(tab, save_of(elsewhere, revision: 50), is_heard: false)
  tab.click("Feed Pip")
  tab.reload()
  expect text_of(tab, ".shelf small") == "1 skein, 861 m of silk" and meals_of(tab, "pip").size == 2
}

test "a save that breaks the rules is set aside for a new room, with its skein if it's JSON" {
  var played = opening_farm()
  played.unwind(juno, 210)
  honest = save_of(played, revision: 1)
  (damaged, is_json) = each(
    (edited(honest, `"molts":4`, `"molts":3`), true),
    (miscounted(honest), true),
    (edited(honest, `"tree"`, "?"), false),
  )
  tab = open_save(damaged)
  expect tab.has_text(css(".rescue"), "The saved room was damaged, so this is a new one.")
  expect tab.is_visible("Unwind Juno's round cocoon") != is_json
  expect tab.count(css(".shelf li")) == Int(is_json)
}

test "when storage is full, the page says so and goes on, and saves it all once there's room" {
  tab = open_paused_room()
  warning = "This tab has stopped saving the room."
  tab.click("Feed Pip")
  expect tab.count(css(".shelf .alert")) == 0 and not tab.is_visible(warning)
  tab.set_storage_full(true)
  for _ in 0..2 { tab.click("Feed Pip") }
  expect tab.count(css(".shelf .alert")) == 1 and meals_of(tab, "pip").size == 4
  expect tab.is_visible(warning)
  tab.set_storage_full(false)
  tab.click("Feed Pip")
  expect tab.count(css(".shelf .alert")) == 0 and pips_saved_feeds(tab).size == 5
}

test "a tab whose save once failed doesn't erase a skein that another has made since" {
  set_time_limit(120s)
  first = open_paused_room()
  first.set_storage_full(true)
  first.click("Feed Pip")
  first.set_storage_full(false)
  second = open_paused_room()
  unwind(second, "Juno's round cocoon")
  first.click("Gentle")
  wait(3s)
  second.reload()
  expect text_of(second, ".shelf small") == "1 skein, 861 m of silk"
}

type Step = feed | feed_while_full | pass_time | reload

fn take_step(tab: BrowserTab, step: Step) {
  match step {
    :feed => tab.click("Feed Pip")
    :feed_while_full => {
      tab.set_storage_full(true)
      tab.click("Feed Pip")
      tab.set_storage_full(false)
    }
    :pass_time => {
      tab.click("Gentle")
      wait(2500ms)
      tab.click("Pause")
    }
    :reload => {
      tab.reload()
      tab.click("Pause")
    }
  }
}

fn pips_saved_feeds(tab: BrowserTab) -> List<Text> {
  if not has_save(tab) { return ["Plain"] }
  room = json.try_decode<Save>(current_save(tab))?.farm else panic("the save can't be read")
  room.worm(:pip).meals.map(meal => "{meal.dye.label}")
}

test "in two tabs, no saved leaf is erased, and a tab with an unsaved one says so" {
  set_time_limit(120s)
  tabs = [open_paused_room(), open_paused_room()]
  steps = [
    each(Step.feed, Step.feed_while_full),
    each(Step.feed, Step.feed_while_full),
    each(Step.feed, Step.pass_time, Step.reload),
    Step.feed,
  ]

  for turn, step in steps {
    tab = tabs[turn % 2]
    before = pips_saved_feeds(tab)
    tab.click(["Honey", "Ember", "Dusk", "Rain"][turn])
    take_step(tab, step)
    after = pips_saved_feeds(tab)
    expect after[..min(after.size, before.size)] == before
    expect meals_of(tab, "pip") == after or tab.count(css(".shelf .alert")) == 1
  }
}
