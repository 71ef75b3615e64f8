import test_tabs { BrowserTab, becomes_true, wait }
import ./art/brush { Vector, place, toward, xy }
import ./art/caterpillar { Body }
import ./art/silk { surface_of }
import ./helpers/driving { open_farm, open_paused_room, open_room, status_of }
import ./helpers/farms { farm_ready_to_spin }
import ./helpers/pixels { color_in, feed_seen }
import ./rules/opening { opening_farm }

with test_tabs

fn still_feed(tab: BrowserTab, at: Vector) -> Str {
  feed_seen(color_in(tab, ".stand-pane .still", stand_pane, at))
}

test "the tree shows just the leaves that it has" {
  tab = open_paused_room()
  for _ in 0..2 { tab.click("Feed Pip") }
  wait(1s)
  bare = List.filled_by(24, stalk => stalk).filter(stalk => {
    feed_seen(color_in(tab, "#tree", tree_pane, mulberry.leaf_center(stalk))) != "leaf"
  })

  // The opening left stalks 0 and 13 to 17 bare, and Pip's two leaves came from 1 and 2.
  expect bare == [0, 1, 2, 13, 14, 15, 16, 17]
}

test "a cocoon shows its meals in order, from one end to the other" {
  tab = open_paused_room()
  wait(1s)
  cocoon = opening_farm().cocoons[0]
  seen = [-0.8, -0.4, -0.08, 0.27, 0.6, 0.92].map(along => {
    still_feed(tab, place(cocoon.corner.at) + surface_of(cocoon).at(xy(along, 0)))
  })

  expect seen == ["Honey", "Ember", "Rosehip", "Dusk", "Rain", "Jade"]
}

test "a sheet stays on the frame after its moth has gone" {
  set_time_limit(120s)
  tab = open_room()
  jade_stripe = xy(474, 276)
  wait(1s)
  expect still_feed(tab, jade_stripe) == "nothing"
  for status in ["A moth, off to lay an egg", "An egg, ready when you are"] {
    expect becomes_true(30s, () => status_of(tab, "miso") == status)
    wait(1s)
    expect still_feed(tab, jade_stripe) == "Jade"
  }
}

test "a sheet that's being spun shows only the colors that it has reached" {
  tab = open_paused_room()
  wait(1s)

  // Miso has spun her two plain leaves and nearly three of rain, from the left.
  seen =
    [xy(449, 290), xy(505, 288)].map(at => feed_seen(color_in(tab, ".fresh-silk", stand_pane, at)))
  expect seen == ["Rain", "nothing"]
}

test "a caterpillar shows its first meal at its tail, and its last behind its head" {
  farm = farm_ready_to_spin()
  tab = open_farm(farm)
  wait(1s)
  body = Body.resting(farm.worm(:tansy))
  seen = [2, 12].map(segment => {
    uncovered = body.joints()[segment] + toward(body.angles[segment - 1]) * 3.0 + xy(0, 1)
    feed_seen(color_in(tab, "#stand", stand_pane, uncovered))
  })

  expect seen == ["Jade", "Rosehip"]
}

test "leaves that have been eaten are gone from the tray" {
  tab = open_paused_room()
  wait(1s)

  // Miso has eaten all of hers and gone up to spin.
  for at in [xy(410, 525), xy(462, 508), xy(515, 490)] {
    expect color_in(tab, "#stand", stand_pane, at).a == 0
  }
}
