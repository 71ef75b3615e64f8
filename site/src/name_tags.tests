// The tags on the tray, as the page shows them.
import math { tau }
import test_tabs { BrowserTab, css, wait }
import ./art/brush { Vector, place, toward, xy }
import ./art/caterpillar { Body }
import ./art/mulberry { leaf_center }
import ./art/room { stand_pane }
import ./art/tags { Tag, name_tags }
import ./helpers/driving { drag, meals_of, open_farm, open_hungry_room, point, tap, text_of }
import ./helpers/farms { farm_in_generation, farm_ready_to_spin }
import ./helpers/pixels { color_in, tag_paper }
import ./rules/farm { Farm }

with test_tabs

// Tansy's, Bao's and the tree's.
fn leaves(tab: BrowserTab) -> (Int, Int, Text) {
  (meals_of(tab, "tansy").size, meals_of(tab, "bao").size, text_of(tab, ".leaf-count"))
}

fn is_paper(tab: BrowserTab, at: Vector) -> Bool {
  color_in(tab, "#stand", stand_pane, at) == tag_paper
}

// The left end, middle and right end of the first tag above a place, as they're painted.
fn tag_above(tab: BrowserTab, start: Vector) -> List<Vector> {
  var bottom = start
  while not is_paper(tab, bottom) {
    bottom.y -= 1.0
    expect bottom.y > start.y - 60.0
  }

  [left, right] = [-3.0, 3.0].map(step => {
    var end = copy bottom
    while is_paper(tab, end + xy(step, 0)) { end.x += step }
    end - xy(0, 8)
  }) else panic("it has two ends")

  expect right.x - left.x > 90.0
  [left, left.mix(right, 0.5), right]
}

// Above her, her tag would lie across Bao, so it's underneath.
const below_tansy = xy(745, 615)

test "a tap anywhere on a hungry silkworm's tag feeds her, and so does a leaf dropped there" {
  set_time_limit(120s)
  tab = open_hungry_room()
  spot = tag_above(tab, below_tansy)[each(0..3)]
  if each(true, false) { tap(tab, spot) } else { drag(tab, leaf_center(5), spot) }
  expect leaves(tab) == (6, 13, "23 leaves")
}

test "the end of an egg's tag that's over the rim lights that egg up, and hatches it" {
  set_time_limit(120s)
  tab = open_hungry_room()
  miso = xy(462, 508)
  left_end = tag_above(tab, miso)[0]
  expect color_in(tab, "#stand", stand_pane, miso + xy(28, 0)).a == 0
  point(tab, left_end)
  wait(1s)
  expect color_in(tab, "#stand", stand_pane, miso + xy(28, 0)).a > 100
  tap(tab, left_end)
  expect tab.is_visible("Feed Miso II") and tab.is_visible("Hatch Juno II")
}

// Each tag is painted with a gap all round it, and no paper is on a face. This returns the tags.
fn expect_clear_tray(tab: BrowserTab, farm: Farm) -> List<Tag> {
  tab.click("Pause")
  wait(1s)
  bodies = farm.worms.map(worm => Body.resting(worm))
  tags = name_tags(farm.worms, bodies, [])
  expect tags.size == 5
  for tag in tags {
    for side in [-1.0, 1.0] {
      expect is_paper(tab, tag.center + xy(side * (tag.half().x - 3.0), 0))
      expect not is_paper(tab, tag.center + xy(side * (tag.half().x + 1.0), 0))
      for along in [-0.8, -0.4, 0.0, 0.4, 0.8] {
        expect not is_paper(tab, tag.center + xy(along * tag.half().x, side * 11.0))
      }
    }
  }

  for worm in farm.worms {
    for i in 0..8 {
      expect not is_paper(tab, place(worm.at) + toward(tau * F64(i) / 8.0) * 10.0)
    }
  }

  tags
}

test "with all five waiting for a corner, no tag touches another or covers a face" {
  set_time_limit(120s)
  farm = farm_ready_to_spin()
  _ = expect_clear_tray(open_farm(farm), farm)
}

fn pip_among_eggs() -> Farm {
  var farm = farm_in_generation(2)
  farm.hatch(:pip)
  for stalk in 0..15 { farm.feed(:pip, stalk, :plain) }
  while farm.worm(:pip).stage != :seeking { farm.tick() }
  farm
}

test "with Pip waiting among four eggs, the tags are clear, and either end hatches one egg" {
  set_time_limit(120s)
  farm = pip_among_eggs()
  tab = open_farm(farm)
  _ = expect_clear_tray(tab, farm)
  side = each(-1.0, 1.0)
  var played = copy farm
  for worm in farm.worms.filter(one => one.stage == :egg) {
    bodies = played.worms.map(one => Body.resting(one))
    tag = name_tags(played.worms, bodies, [])
        .first_where(one => one.text == "Hatch {worm.name.text()}")
      else panic("an egg has a tag")
    tap(tab, tag.center + xy(side * (tag.half().x - 3.0), 0))
    wait(1s)
    played.hatch(worm.name.family)
    is_egg = tab.texts(css(".worm button")).map(text => text == "Hatch")
    expect is_egg == played.worms.map(one => one.stage == :egg)
  }
}
