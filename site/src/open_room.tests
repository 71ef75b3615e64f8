// A room that's open meets a damaged save, and outlasts it unless a rescue would add to its shelf.
import test_tabs { BrowserTab, css, wait }
import ./helpers/driving {
  five_eggs, meals_of, open_farm, open_room, open_room_with_two_cocoons, open_save, rescue_notice,
  status_of, text_of, unwind,
}
import ./helpers/farms {
  farm_with_handkerchief, farm_with_juno_cleared, farm_with_two_ribbons, juno, miso, played_farm,
  weave,
}
import ./helpers/saving {
  current_save, cut_short, miscounted, save_of, saved_farm, store_save, unread_key,
  with_junos_skein_spoiled,
}
import ./rules/loom { Plan }
import ./rules/opening { opening_farm }

with test_tabs

fn open_and_feed_pip() -> BrowserTab {
  tab = open_farm(farm_with_handkerchief())
  tab.click("Feed Pip")
  tab
}

fn expect_same_room(tab: BrowserTab, pips_leaves: Int = 2) {
  (before, after) = (farm_with_handkerchief(), saved_farm(tab))
  expect tab.count(css(".rescue")) == 0 and meals_of(tab, "pip").size == pips_leaves
  expect (after.frame, after.skeins, after.loom) == (before.frame, before.skeins, before.loom)
}

type Doing = running | paused | at_a_close_up | following_a_closed_window
type Next = reload | close | open_another_window

test "whatever an open room is doing, and however soon it's next opened, it's the same room" {
  set_time_limit(240s)
  tab = open_and_feed_pip()
  match Doing.all[each(0..4)] {
    :running => wait(1s)
    :paused => tab.click("Pause")
    :at_a_close_up => tab.click("Look at Handkerchief 1")
    :following_a_closed_window => open_room().close()
  }

  damaged = each(cut_short(current_save(tab)), miscounted(current_save(tab)))
  store_save(tab, damaged, is_heard: false)
  next = Next.all[each(0..3)]
  match next {
    :reload => tab.reload()
    :close => tab.close()
    :open_another_window => {}
  }

  opened = if next == :reload { tab } else { open_room() }
  expect_same_room(opened)
  expect opened.stored(:local, unread_key) == damaged
}

test "two windows that meet a damaged save both keep the room, and go on sharing it" {
  set_time_limit(120s)
  (follower, used) = (open_and_feed_pip(), open_room())
  used.click("Pause")
  store_save(used, cut_short(current_save(used)), is_heard: each(true, false))
  wait(3s)
  for tab in [follower, used] { expect_same_room(tab) }
  for tab in [follower, used] { tab.click("Feed Pip") }
  follower.reload()
  for tab in [follower, used] { expect_same_room(tab, pips_leaves: 4) }
}

test "a window that missed the last save, and saves over the damage, takes back no leaf" {
  tab = open_and_feed_pip()
  tab.click("Pause")
  missed_a_leaf = current_save(tab)
  tab.click("Feed Pip")
  tab.store(:local, unread_key, cut_short(current_save(tab)))
  store_save(tab, missed_a_leaf)
  tab.reload()
  expect_same_room(tab, pips_leaves: 3)
}

test "a window that follows saves over damage too, and takes back none of the other's running" {
  (follower, used) = (open_room(), open_room())
  used.click("Feed Pip")
  wait(1500ms)
  spun = status_of(used, "miso")
  expect spun != status_of(follower, "miso")
  store_save(used, cut_short(current_save(used)), is_heard: false)
  follower.close()
  expect saved_farm(used).worm(:pip).meals.size == 2 and status_of(used, "miso") == spun
}

test "a room that's paused or at the loom is saved over a damaged save" {
  set_time_limit(240s)
  tab = open_room_with_two_cocoons()
  unwind(tab, "Juno's round cocoon")
  tab.click("Put it on the shelf")
  (is_at_loom, is_heard, delay) =
    each((false, false, 10s), (false, false, 0s), (true, false, 10s), (false, true, 10s))
  if is_at_loom {
    tab.click("Gentle")
    tab.click("Open the loom")
  }

  damaged = miscounted(current_save(tab))
  store_save(tab, damaged, is_heard: is_heard)
  wait(delay)
  tab.reload()
  expect tab.count(css(".rescue")) == 0 and tab.is_visible("Unwind Miso's flat sheet")
  expect text_of(tab, ".shelf li") == "Juno 861 m from a round cocoon"
  expect ["pip", "tansy", "bao"].map(family => meals_of(tab, family).size) == [1, 5, 13]
  expect tab.stored(:local, unread_key) == damaged
}

test "an open room replaces a damaged save, unless that has a skein that it lacks" {
  has_skeins = each(true, false)
  tab = open_save(save_of(if has_skeins { played_farm() } else { opening_farm() }))
  store_save(tab, miscounted(save_of(played_farm())), is_heard: false)
  wait(3s)
  tab.reload()
  expect text_of(tab, ".shelf small") == "2 skeins, 1,911 m of silk"
  expect tab.is_visible("Feed Bao") == has_skeins
}

test "an open room replaces a damaged save, unless that has a cloth that it could keep" {
  woven = farm_with_two_ribbons()

  // The handkerchief has some of the same meters as each ribbon.
  (open, is_rescued) =
    each((played_farm(), true), (woven, false), (farm_with_handkerchief(), false))
  tab = open_save(save_of(open))
  store_save(tab, miscounted(save_of(woven)), is_heard: false)
  wait(3s)
  tab.reload()
  expect saved_farm(tab).loom == if is_rescued { woven.loom } else { open.loom }
  expect tab.is_visible(rescue_notice("2 skeins and 2 cloths were")) == is_rescued
}

test "where an open room meets a damaged save, a skein that either has cleared stays away" {
  set_time_limit(120s)
  (uncleared, cleared) = (farm_with_two_ribbons(), farm_with_juno_cleared())
  var with_more = copy uncleared
  weave(edit with_more, Plan { warp: [miso], weft: [miso] })
  (open, damaged, left, rescued) = each(
    (cleared, uncleared, 711, ""),
    (uncleared, cleared, 711, ""),
    (cleared, with_more, 111, rescue_notice("1 skein and 3 cloths were")),
    (played_farm(), cleared, 711, rescue_notice("1 skein and 2 cloths were")),
  )
  tab = open_save(save_of(open))
  store_save(tab, miscounted(save_of(damaged)), is_heard: false)
  wait(3s)
  tab.reload()
  expect text_of(tab, ".shelf li") == "Miso {left} m left of 1,050 m"
  expect text_of(tab, ".rescue p") == rescued and saved_farm(tab).cleared == [juno]
}

test "an open room keeps a used-up skein that a damaged save has lost, since nobody cleared it" {
  woven = farm_with_two_ribbons()
  tab = open_save(save_of(woven))
  damaged = with_junos_skein_spoiled(save_of(woven))
  store_save(tab, damaged, is_heard: false)
  wait(3s)
  expect saved_farm(tab).skeins == woven.skeins
}

test "a window that's open follows a room that another has rescued, and leaves its reel" {
  first = open_save(save_of(opening_farm()))
  first.click("Unwind Juno's round cocoon")
  damaged = with_junos_skein_spoiled(save_of(played_farm()))
  store_save(first, damaged, is_heard: false)
  open_room().click("Dismiss")
  first.click("Gentle")
  wait(3s)
  expect five_eggs(first) == ["Miso II", "Pip", "Juno", "Tansy", "Bao"]
  expect first.count(css(".rescue")) == 0
}

test "each damaged text is kept under a key of its own, and the room outlasts them all" {
  set_time_limit(240s)
  tab = open_room_with_two_cocoons()
  unwind(tab, "Juno's round cocoon")
  tab.click("Put it on the shelf")
  damaged = [48, 47].map(picked => {
    text = miscounted(current_save(tab), picked: picked)
    store_save(tab, text, is_heard: false)
    wait(3s)
    tab.reload()
    tab.click("Pause")
    text
  })

  expect tab.stored(:local, unread_key) == damaged[0]
  expect tab.stored(:local, "{unread_key}.2") == damaged[1]
  expect tab.count(css(".rescue")) == 0 and tab.is_visible("Unwind Miso's flat sheet")
}
