// A tap does one thing, and quick ones stay with a silkworm, though they change what's under the
// finger.
import test_tabs { BrowserTab, css, wait }
import ./art/brush { Vector, xy }
import ./art/caterpillar { Body }
import ./art/room { stand_pane }
import ./art/seat { seats }
import ./art/tags { Tag, name_tags, unwind_tags }
import ./helpers/driving {
  drag, meals_of, open_farm, open_hungry_room, open_paused_farm, tap, text_of,
}
import ./helpers/farms { farm_ready_to_spin }
import ./helpers/pixels { color_in, pixel }
import ./helpers/saving { saved_farm }
import ./rules/farm { Farm }
import ./rules/frame { Kit }
import ./rules/opening { opening_farm }

with test_tabs

// This goes by the screen's own pixels, and lasts as long as a real tap does.
fn touch_screen(tab: BrowserTab, at: Vector) {
  stand = tab.bounding_box(css("#stand"))
  tab.finger_down(css("#stand"), at.x - stand.x, at.y - stand.y)
  wait(60ms)
  tab.finger_up()
}

// A press anywhere else in the reel would have taken the focus from its button.
fn expect_untouched_reel(tab: BrowserTab) {
  expect text_of(tab, ".unwound p") == "Unwound 0 m" and tab.is_focused("Wind it for me")
}

test "on a phone held sideways, a tap on a low cocoon opens its reel, which waits" {
  set_time_limit(240s)
  tab = open_farm(opening_farm(), phone: (844, 390))
  tab.click("Pause")
  has_wide_cross = each(true, false)
  if has_wide_cross {
    tab.click("Wide cross")
  } else {
    drag(tab, xy(600, 240), xy(700, 340))
    drag(tab, xy(700, 240), xy(600, 340))
  }

  for _ in 0..2 { tab.click("Feed Bao") }
  tab.click("Brisk")
  wait(37s)
  tab.click("Pause")
  tab.scroll_by(css("h1"), 0.0, -2000.0)
  touch_screen(tab, if has_wide_cross { xy(708, 346) } else { xy(562, 348) })
  wait(15s)
  expect text_of(tab, "dialog h2") == "Bao's round cocoon"
  expect_untouched_reel(tab)
  tab.tap("Wind it for me")
  wait(15s)
  expect text_of(tab, ".shelf li") == "Bao 850 m from a round cocoon"
}

test "on any screen, however it's scrolled, a tap on a cocoon or its tag only opens the reel" {
  set_time_limit(240s)
  var farm = farm_ready_to_spin()
  for kit in [Kit.cross, Kit.star, Kit.fork, Kit.cross] { farm.add_kit(kit) }
  while farm.cocoons.size < 5 { farm.tick() }
  (width, height) = each((667, 375), (915, 412), (360, 640), (1024, 768))
  tab = open_farm(farm, phone: (width, height))
  tab.click("Pause")
  hanging = seats(farm)
  tags = unwind_tags(hanging)
  for i, seat in hanging {
    silk = seat.middle() + (seat.surface.outward else Vector {}) * 10.0
    for j, spot in [silk, tags[i].center] {
      // The spots go from the top of the screen to its bottom, as far as the page will scroll.
      at = pixel(tab, "#stand", stand_pane, spot)
      goal = F64(height * (2 * i + j + 1) / 11)
      tab.scroll_by(css("#stand"), 0.0, tab.bounding_box(css("#stand")).y + at.y - goal)
      stand = tab.bounding_box(css("#stand"))
      touch_screen(tab, xy(stand.x, stand.y) + at)
      wait(500ms)
      expect text_of(tab, "dialog h2").starts_with("{seat.cocoon.spinner.text()}'s")
      expect_untouched_reel(tab)
      tab.tap("Leave it for later")
    }
  }
}

// These are on Pip's tag, in a hungry room.
const left_tip = xy(502, 505)
const right_tip = xy(619, 505)

fn unhatched(tab: BrowserTab) -> List<Text> {
  ["Miso II", "Juno II"].filter(name => tab.is_visible("Hatch {name}")).map(name => "{name}")
}

test "three quick taps on the tip of a tag all feed that silkworm, though the tag shrinks" {
  set_time_limit(120s)
  tab = open_hungry_room()
  tip = each(left_tip, right_tip)
  for _ in 0..3 {
    tap(tab, tip)
    wait(300ms)
  }

  expect meals_of(tab, "pip").size == 4 and unhatched(tab) == ["Miso II", "Juno II"]
}

test "a tap two seconds after one on a tag goes to whoever is nearest by then" {
  set_time_limit(120s)
  tab = open_hungry_room()
  for _ in 0..2 {
    tap(tab, left_tip)
    wait(2s)
  }

  expect meals_of(tab, "pip").size == 2 and unhatched(tab) == ["Juno II"]
}

// A new room after 30 seconds at Brisk.
fn hungry_farm() -> Farm {
  var farm = opening_farm()
  for _ in 0..900 { farm.tick() }
  farm
}

fn tray_tags(farm: Farm) -> List<Tag> {
  name_tags(farm.worms, farm.worms.map(worm => Body.resting(worm)), [])
}

// This goes by the canvas's own pixels.
fn touch_stand(tab: BrowserTab, at: Vector) {
  tab.finger_down(css("#stand"), at.x, at.y)
  tab.finger_up()
}

test "quick taps at either end of any tag all go to its silkworm, unless another's tag moves in" {
  set_time_limit(120s)
  var farm = hungry_farm()
  tab = open_paused_farm(farm)
  tag = tray_tags(farm)[each(0..5)]
  end = tag.center + xy(each(-1.0, 1.0) * (tag.half().x - 2.0), 0)
  var owner = tag.owner
  for _ in 0..3 {
    owner = tray_tags(farm).first_where(it => it.patch().contains(end))?.owner else owner
    :silkworm(family) = owner else panic("it's on the tray")
    if farm.worm(family).stage == :egg {
      farm.hatch(family)
    } else if farm.worm(family).wants_leaf() {
      farm.feed(family, farm.tree.first_leaf() else panic("the tree is full"), :rosehip)
    }

    touch_stand(tab, pixel(tab, "#stand", stand_pane, end))
    wait(900ms)
    expect saved_farm(tab).worms == farm.worms
  }
}

test "a run of taps goes on within a second and ten pixels of the last, on any size of screen" {
  set_time_limit(120s)
  farm = hungry_farm()
  tab = open_paused_farm(farm)
  tab.resize(each(360, 1900), 1100)
  tag = tray_tags(farm).first_where(it => it.owner == :silkworm(:pip)) else panic("she has one")
  tip = pixel(tab, "#stand", stand_pane, tag.center - xy(tag.half().x - 2.0, 0))

  // These go up beside Miso's egg, and are nearer to it than to Pip.
  (gap, step, pips_leaves) = each((900ms, 9.0, 4), (1100ms, 9.0, 2), (900ms, 11.0, 2))
  for i in 0..3 {
    touch_stand(tab, tip - xy(0, F64(i) * step))
    wait(gap)
  }

  expect meals_of(tab, "pip").size == pips_leaves
  expect unhatched(tab).has("Miso II") == (pips_leaves == 4)
}

test "in a run of taps an egg is lit only if a tap would hatch it, and one on the egg itself does" {
  set_time_limit(120s)
  tab = open_hungry_room()
  tab.set_frame_rate(20)
  tap(tab, left_tip)
  beside_egg = xy(490, 508)
  for is_lit in [false, true] {
    wait(600ms)
    expect (color_in(tab, "#stand", stand_pane, beside_egg).a > 100) == is_lit
  }

  for x in [550, 541, 532, 523, 514, 505, 496, 487, 478] {
    expect unhatched(tab) == ["Miso II", "Juno II"]
    tap(tab, xy(F64(x), 505))
  }

  expect meals_of(tab, "pip").size == 10 and unhatched(tab) == ["Juno II"]
}

test "a run of taps goes on after one of them has hatched another's egg" {
  set_time_limit(120s)
  tab = open_hungry_room()
  tab.resize(1366, 800)
  for i, x in [502.0, 493.0, 484.0, 493.0] {
    tap(tab, xy(x, 505))
    expect unhatched(tab).has("Miso II") == (i < 2)
    wait(300ms)
  }

  expect meals_of(tab, "pip").size == 4 and meals_of(tab, "miso").is_empty()
}
