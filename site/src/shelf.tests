import json
import test_tabs { becomes_true, css }
import ./art/brush { xy }
import ./helpers {
  color_in, feed_seen, junos_stripes, open_paused_room, open_room, open_saved_room, text_of, unwind,
}
import ./rooms { farm_in_generation }
import ./rules/family { Name }
import ./rules/thread { Stretch }

with test_tabs

test "a skein is drawn with its stripes in order, each as wide as it's long" {
  tab = open_paused_room()
  unwind(tab, "Juno's round cocoon")
  expect tab.texts(css(".legend li")) == junos_stripes and tab.is_focused("Put it on the shelf")

  // These are 20 meters either side of each change of color, along a hank that's 620 wide.
  seen = [189.0, 294.0, 455.0, 581.0, 728.0].map(change => {
    [change - 20.0, change + 20.0]
      .map(
        meters => feed_seen(
          color_in(tab, "#hank", hank_pane, xy(50.0 + meters * 620.0 / 861.0, 160))
        )
      )
      .join(" ")
  })

  expect seen == ["Honey Ember", "Ember Rosehip", "Rosehip Dusk", "Dusk Rain", "Rain Jade"]
}

test "the shelf adds up its skeins, newest first, and opens each" {
  set_time_limit(120s)
  tab = open_room()
  expect text_of(tab, ".shelf small") == "Unwind a cocoon, and its skein will lie here."
  tab.click("Brisk")
  expect becomes_true(20s, () => tab.is_visible("Unwind Miso's flat sheet"))
  for cocoon in ["Juno's round cocoon", "Miso's flat sheet"] {
    unwind(tab, cocoon)
    tab.click("Put it on the shelf")
  }

  expect text_of(tab, ".shelf small") == "2 skeins, 1,911 m of silk"
  expect text_of(tab, ".shelf li")
    == "Miso 1,050 m from a flat sheet | Juno 861 m from a round cocoon"
  tab.click("Look at Juno's skein")
  expect tab.texts(css(".legend li")) == junos_stripes
}

test "a skein's picture can be saved" {
  tab = open_paused_room()
  unwind(tab, "Juno's round cocoon")
  tab.click("Save a picture")
  expect becomes_true(10s, () => tab.downloads().size == 1)
  expect tab.downloads()[0].name == "Juno's skein.png"
    and tab.downloads()[0].body[1..4] == "PNG".bytes
}

test "a long shelf shows its newest ten, counts them all, and offers the rest" {
  skeins = List.filled_by(12, i => Skein {
    spinner: Name { family: :bao, generation: i + 1 },
    shape: :double,
    stripes: [Stretch { dye: :rain, meters: 700 }],
  })

  tab = open_saved_room(
    json.encode(farm_in_generation(13)).replace(`"skeins":[]`, "\"skeins\":{json.encode(skeins)}")
  )
  names = tab.texts(css(".shelf li strong"))
  expect names.size == 10 and names[0] == "Bao XII" and names[9] == "Bao III"
  expect text_of(tab, ".shelf small") == "12 skeins, 8,400 m of silk"
  tab.click("Show older skeins")
  expect tab.count(css(".shelf li")) == 12 and tab.count(css(".shelf > p")) == 0
}
