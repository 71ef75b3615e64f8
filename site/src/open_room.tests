// A room that's open outlasts a damaged save from which a rescue would add nothing.
import test_tabs { BrowserTab, css, wait }
import ./helpers/driving { meals_of, open_farm, open_room, status_of }
import ./helpers/farms { farm_with_handkerchief }
import ./helpers/saving { current_save, cut_short, miscounted, saved_farm, store_save, unread_key }

with test_tabs

fn open_and_feed_pip() -> BrowserTab {
  tab = open_farm(farm_with_handkerchief())
  tab.click("Feed Pip")
  tab
}

fn expect_same_room(tab: BrowserTab, pips_leaves: Int = 2) {
  (before, after) = (farm_with_handkerchief(), saved_farm(tab))
  expect tab.count(css(".rescue")) == 0 and meals_of(tab, "pip").size == pips_leaves
  expect (after.frame, after.skeins, after.loom) == (before.frame, before.skeins, before.loom)
}

type Doing = running | paused | at_a_close_up | following_a_closed_window
type Next = reload | close | open_another_window

test "whatever an open room is doing, and however soon it's next opened, it's the same room" {
  set_time_limit(240s)
  tab = open_and_feed_pip()
  match Doing.all[each(0..4)] {
    :running => wait(1s)
    :paused => tab.click("Pause")
    :at_a_close_up => tab.click("Look at Handkerchief 1")
    :following_a_closed_window => open_room().close()
  }

  damaged = each(cut_short(current_save(tab)), miscounted(current_save(tab)))
  store_save(tab, damaged, is_heard: false)
  next = Next.all[each(0..3)]
  match next {
    :reload => tab.reload()
    :close => tab.close()
    :open_another_window => {}
  }

  opened = if next == :reload { tab } else { open_room() }
  expect_same_room(opened)
  expect opened.stored(:local, unread_key) == damaged
}

test "two windows that meet a damaged save both keep the room, and go on sharing it" {
  set_time_limit(120s)
  (follower, used) = (open_and_feed_pip(), open_room())
  used.click("Pause")
  store_save(used, cut_short(current_save(used)), is_heard: each(true, false))
  wait(3s)
  for tab in [follower, used] { expect_same_room(tab) }
  for tab in [follower, used] { tab.click("Feed Pip") }
  follower.reload()
  for tab in [follower, used] { expect_same_room(tab, pips_leaves: 4) }
}

test "a window that missed the last save, and saves over the damage, takes back no leaf" {
  tab = open_and_feed_pip()
  tab.click("Pause")
  missed_a_leaf = current_save(tab)
  tab.click("Feed Pip")
  tab.store(:local, unread_key, cut_short(current_save(tab)))
  store_save(tab, missed_a_leaf)
  tab.reload()
  expect_same_room(tab, pips_leaves: 3)
}

test "a window that follows saves over damage too, and takes back none of the other's running" {
  (follower, used) = (open_room(), open_room())
  used.click("Feed Pip")
  wait(1500ms)
  spun = status_of(used, "miso")
  expect spun != status_of(follower, "miso")
  store_save(used, cut_short(current_save(used)), is_heard: false)
  follower.close()
  expect saved_farm(used).worm(:pip).meals.size == 2 and status_of(used, "miso") == spun
}
