import json
import test_tabs { becomes_true, css, wait }
import ./art/brush { xy }
import ./helpers/driving { open_farm, open_paused_room, open_room, open_save, text_of, unwind }
import ./helpers/farms {
  farm_in_generation, farm_with_handkerchief, farm_with_two_ribbons, junos_stripes, played_farm,
}
import ./helpers/pixels { color_in, feed_seen }
import ./helpers/saving { edited, save_of }
import ./rules/family { Name }
import ./rules/thread { Stretch }
import ./rules/cocoon { Skein }

with test_tabs

test "a skein is drawn with its stripes in order, each as wide as it's long" {
  tab = open_paused_room()
  unwind(tab, "Juno's round cocoon")
  expect tab.texts(css(".legend li")) == junos_stripes and tab.is_focused("Put it on the shelf")

  // These are 20 meters either side of each change of color, along a hank that's 620 wide.
  seen = [189.0, 294.0, 455.0, 581.0, 728.0].map(change => {
    [change - 20.0, change + 20.0]
      .map(
        meters => feed_seen(
          color_in(tab, "#hank", hank_pane, xy(50.0 + meters * 620.0 / 861.0, 160))
        )
      )
      .join(" ")
  })

  expect seen == ["Honey Ember", "Ember Rosehip", "Rosehip Dusk", "Dusk Rain", "Rain Jade"]
}

test "the shelf adds up its skeins, newest first, and opens each" {
  set_time_limit(120s)
  tab = open_room()
  expect text_of(tab, ".shelf .hint") == "Unwind a cocoon, and its skein will lie here."
  tab.click("Brisk")
  expect becomes_true(20s, () => tab.is_visible("Unwind Miso's flat sheet"))
  for cocoon in ["Juno's round cocoon", "Miso's flat sheet"] {
    unwind(tab, cocoon)
    tab.click("Put it on the shelf")
  }

  expect text_of(tab, ".shelf small") == "2 skeins, 1,911 m of silk"
  expect text_of(tab, ".shelf li")
    == "Miso 1,050 m from a flat sheet | Juno 861 m from a round cocoon"
  tab.click("Look at Juno's skein")
  expect tab.texts(css(".legend li")) == junos_stripes
}

test "a skein's picture can be saved" {
  tab = open_paused_room()
  unwind(tab, "Juno's round cocoon")
  tab.click("Save a picture")
  expect becomes_true(10s, () => tab.downloads().size == 1)
  expect tab.downloads()[0].name == "Juno's skein.png"
    and tab.downloads()[0].body[1..4] == "PNG".bytes
}

test "a long shelf shows its newest ten, counts them all, and offers the rest" {
  skeins = List.filled_by(12, i => Skein {
    spinner: Name { family: :bao, generation: i + 1 },
    shape: :double,
    stripes: [Stretch { dye: :rain, meters: 700 }],
  })

  save = save_of(farm_in_generation(13), revision: 1)
  tab = open_save(edited(save, `"skeins":[]`, "\"skeins\":{json.encode(skeins)}"))
  names = tab.texts(css(".shelf li strong"))
  expect names.size == 10 and names[0] == "Bao XII" and names[9] == "Bao III"
  expect text_of(tab, ".shelf small") == "12 skeins, 8,400 m of silk"
  tab.click("Show older skeins")
  expect tab.count(css(".shelf li")) == 12 and tab.count(css(".shelf > p")) == 0
}

test "the empty shelf's hint is below its heading" {
  tab = open_paused_room()
  tab.resize(each(360, 1280), 800)
  (heading, hint) = (tab.bounding_box(css(".shelf h2")), tab.bounding_box(css(".shelf .hint")))
  expect text_of(tab, ".shelf h2") == "Your skeins" and hint.y >= heading.y + heading.height
}

test "a skein that's drawn on says what's left, keeps its stripes, and marks what went where" {
  tab = open_farm(farm_with_handkerchief())
  expect text_of(tab, ".shelf li") == "Miso 330 m left of 1,050 m | Juno 141 m left of 861 m"
  expect text_of(tab, ".shelf small") == "2 skeins, 1,911 m of silk, 471 m left"
  tab.click("Look at Juno's skein")
  expect tab.texts(css(".legend li")) == junos_stripes
  expect text_of(tab, ".shares strong") == "141 m left of 861 m"
  expect tab.texts(css(".shares li"))
    == ["Meters 1 to 720: the warp of Handkerchief 1", "Meters 721 to 861: still in the skein"]
  (stripes, mark) = (tab.bounding_box(css(".unwound ol")), tab.bounding_boxes(css(".marks b"))[1])
  expect mark.x.is_near(stripes.x + stripes.width * 720.0 / 861.0, 1.0)
}

test "a skein that's used up stays on the shelf, and says which of it is on the loom" {
  tab = open_farm(farm_with_two_ribbons(rows: 30))
  expect text_of(tab, ".shelf li") == "Miso 711 m left of 1,050 m | Juno 0 m left of 861 m"
  tab.click("Look at Juno's skein")
  expect tab.texts(css(".shares li")) == [
    "Meters 1 to 300: the warp of Ribbon 1",
    "Meters 301 to 600: the weft of Ribbon 1",
    "Meters 601 to 861: the warp on the loom",
  ]
}

test "the less of a skein is left, the thinner it looks" {
  set_time_limit(120s)
  depths = [played_farm(), farm_with_handkerchief(), farm_with_two_ribbons()].map(farm => {
    tab = open_farm(farm)
    tab.click("Look at Juno's skein")
    wait(500ms)
    column = List.filled_by(50, i => color_in(tab, "#hank", hank_pane, xy(205, F64(65 + 4 * i))))
    tab.close()
    column.count(color => color.r > 90)
  })

  expect depths[0] > depths[1] > depths[2] > 0
}
