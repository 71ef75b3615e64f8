import test_tabs { BrowserTab, css, wait }
import ./helpers/driving {
  open_farm, open_loom, open_paused_room, plan_piece, text_of, weave_piece,
}
import ./helpers/farms {
  farm_with_handkerchief, farm_with_misos, farm_with_two_ribbons, played_farm,
}
import ./helpers/pixels { expect_first_handkerchief, row_begins }
import ./helpers/saving { saved_farm }
import ./rules/cocoon { Skein }
import ./rules/farm { Farm }
import ./rules/opening { opening_farm }

with test_tabs

fn offered(tab: BrowserTab) -> List<Text> {
  tab.click("Add a skein to the warp")
  tab.texts(css("[role=option] strong"))
}

test "a preview shows the cloth and spends nothing, and setting up takes the silk" {
  tab = open_loom(played_farm())
  plan_piece(tab, "Handkerchief", "Tabby", ["Juno"], ["Miso"])
  expect text_of(tab, ".needs")
    == "A handkerchief is 60 warp threads by 60 weft rows, and needs 720 m each way."
  expect text_of(tab, ".side header p") == "The warp has its 720 m. | The weft has its 720 m."
  expect text_of(tab, ".chosen small") == "gives 720 of 861 m | gives 720 of 1,050 m"
  expect_first_handkerchief(tab, "#preview")
  expect text_of(tab, ".shelf small") == "2 skeins, 1,911 m of silk"
  tab.click("Set up the loom")
  expect text_of(tab, ".shelf small") == "2 skeins, 1,911 m of silk, 471 m left"
  expect text_of(tab, ".on-loom") == "A tabby handkerchief, 0 of 60 rows woven"

  // Unpicking gives back the plan as well as the silk.
  tab.click("Unpick it")
  expect text_of(tab, ".shelf small") == "2 skeins, 1,911 m of silk"
  expect_first_handkerchief(tab, "#preview")
}

fn choices(tab: BrowserTab) -> Text { text_of(tab, ".choices [aria-pressed=true]") }

test "a plan outlasts a closed loom, and its piece and weave last until a reload" {
  set_time_limit(120s)
  tab = open_loom(farm_with_misos(4))
  plan_piece(tab, "Handkerchief", "Basket", ["Miso"], ["Miso II"])
  tab.click("Close")
  tab.click("Open the loom")
  expect choices(tab) == "Handkerchief | Basket"
  expect text_of(tab, ".warp .chosen strong") == "Miso"
  expect text_of(tab, ".weft .chosen strong") == "Miso II"
  weave_piece(tab)
  tab.click("Put it on the shelf")
  tab.click("Open the loom")
  expect choices(tab) == "Handkerchief | Basket" and tab.count(css(".chosen")) == 0
  tab.reload()
  tab.click("Open the loom")
  expect choices(tab) == "Ribbon | Tabby"
}

test "a plan that's short says by how much, and can't be set up" {
  tab = open_loom(farm_with_handkerchief())
  plan_piece(tab, "Ribbon", "Tabby", ["Juno", "Miso"], ["Miso"])
  expect text_of(tab, ".side header p") == "The warp has its 300 m. | The weft is 129 m short."
  expect tab.is_disabled("Set up the loom")
  tab.click("Take Juno out of the warp")
  tab.click("Take Miso out of the weft")
  plan_piece(tab, "Handkerchief", "Tabby", [], ["Juno"])
  expect text_of(tab, ".side header p") == "The warp is 390 m short. | The weft is 579 m short."
  expect tab.is_disabled("Set up the loom")
  expect saved_farm(tab).loom == farm_with_handkerchief().loom
}

test "the weft's list gives only the meters and stripes that the warp leaves" {
  set_time_limit(120s)
  tab = open_loom(farm_with_handkerchief())
  plan_piece(tab, "Ribbon", "Tabby", ["Juno", "Miso"], ["Miso"])
  expect text_of(tab, ".warp .chosen small") == "gives 141 of 141 m | gives 159 of 330 m"
  expect text_of(tab, ".warp .chosen li") == "Rain 8 m | Jade 133 m | Rain 192 m | Honey 138 m"
  expect text_of(tab, ".weft .chosen small") == "gives 171 of 171 m"
  expect text_of(tab, ".weft .chosen li") == "Rain 33 m | Honey 138 m"
  expect text_of(tab, ".weft header p") == "The weft is 129 m short."

  // A skein that the warp takes all of can still be in the list, for when the warp changes.
  tab.click("Add a skein to the weft")
  expect text_of(tab, "[role=option] small") == "0 m left"
  tab.press("enter")
  expect text_of(tab, ".weft .chosen small") == "gives 171 of 171 m | gives 0 of 0 m"
  tab.click("Take Juno out of the warp")
  expect text_of(tab, ".weft .chosen small") == "gives 30 of 30 m | gives 141 of 141 m"
}

test "a list can be put in another order by keys, and the preview follows" {
  tab = open_loom(played_farm())
  plan_piece(tab, "Ribbon", "Twill", ["Miso", "Juno"], ["Juno"])
  expect row_begins(tab, "#preview", :ribbon, 0) == "Plain Plain Honey Honey"
  tab.press_in(css(".warp li:first-child > button"), "space")
  for key in ["down", "space"] { tab.press(key) }
  expect tab.texts(css(".warp .chosen strong")) == ["Juno", "Miso"]
  expect row_begins(tab, "#preview", :ribbon, 0) == "Honey Honey Rosehip Rosehip"
}

fn expect_focused_above_buttons(tab: BrowserTab, label: Str) {
  field = tab.bounding_box(label)
  expect tab.is_focused(label) and field.y >= tab.bounding_box(css("dialog")).y
  expect field.y + field.height <= tab.bounding_box(css("dialog footer")).y
}

test "on a phone, the field that has the focus stays in view as its list grows" {
  set_time_limit(240s)
  (width, height) = each((390, 800), (320, 600), (844, 390))
  is_by_keys = each(true, false)
  tab = open_farm(farm_with_misos(4), phone: (width, height))
  tab.tap("Open the loom")
  tab.click("Scarf")
  for (side, names) in [
    ("warp", ["Miso", "Miso II"][..]),
    ("weft", ["Miso II", "Miso III", "Miso IV"][..]),
  ] {
    field = "Add a skein to the {side}"
    if is_by_keys {
      while not tab.is_focused(field) { tab.press("tab") }
      expect_focused_above_buttons(tab, field)
    }

    for name in names {
      if is_by_keys { tab.press("down") } else { tab.tap(field) }
      index = tab.texts(css("[role=option] strong")).find_where(it => it == name)
        else panic("it's offered")
      if is_by_keys {
        for _ in 0..index { tab.press("down") }
        tab.press("enter")
      } else {
        tab.tap(css("[role=option]:nth-child({index + 1})"))
      }

      expect_focused_above_buttons(tab, field)
    }
  }

  expect text_of(tab, ".chosen strong") == "Miso | Miso II | Miso II | Miso III | Miso IV"
}

test "a press on a field that's half behind the buttons brings it into view, and opens it" {
  tab = open_loom(played_farm())
  tab.resize(390, 600)
  field = "Add a skein to the weft"
  hidden = tab.bounding_box(field).y + 15.0 - tab.bounding_box(css("dialog footer")).y
  tab.scroll_by(css("dialog"), 0.0, hidden)
  top = tab.bounding_box(field).y - tab.bounding_box(css("dialog")).y
  tab.point_at(css("dialog"), 100.0, top + 5.0)
  expect (tab.bounding_box(css("dialog footer")).y - tab.bounding_box(field).y).is_near(15.0, 1.0)
  tab.pointer_down()
  wait(100ms)
  tab.pointer_up()
  expect_focused_above_buttons(tab, field)
  expect tab.texts(css("[role=option] strong")) == ["Miso", "Juno"]
}

test "a skein that's used up isn't offered" {
  expect offered(open_loom(farm_with_handkerchief())) == ["Miso", "Juno"]
  expect offered(open_loom(farm_with_two_ribbons())) == ["Miso"]
}

test "the loom says so when there's no silk at all" {
  tab = open_paused_room()
  tab.click("Open the loom")
  expect tab.is_visible("There's no silk to weave. Unwind a cocoon, and come back with its skein.")
  expect tab.is_disabled("Set up the loom") and offered(tab).is_empty()
}

test "a long shelf offers its newest hundred, and typing finds any other" {
  skein = played_farm().skeins[0]
  skeins =
    List.filled_by(120, i => Skein { ..skein, spinner: Name { family: :bao, generation: i + 1 } })
  tab = open_loom(Farm.rescued([skein] + skeins))
  names = offered(tab)
  expect names.size == 100 and names[0] == "Bao 120"
  tab.type("Add a skein to the warp", "jU")
  tab.press("enter")
  expect tab.texts(css(".warp .chosen strong")) == ["Juno"]
}

fn offered_for(tab: BrowserTab, side: Str, typed: Str) -> List<Text> {
  tab.type("Add a skein to the {side}", typed)
  tab.texts(css("[role=option] strong"))
}

test "a family's first skein is offered by its name, though a hundred newer ones contain it" {
  tab = open_loom(farm_with_misos(101))
  expect offered_for(tab, "warp", "Miso")[..3] == ["Miso", "Miso 101", "Miso 100"]
  tab.press("enter")
  expect text_of(tab, ".warp .chosen strong") == "Miso"
}

test "a whole name is offered first, so that Enter takes it, and the others follow, newest first" {
  tab = open_loom(farm_with_misos(4))
  side = each("warp", "weft")
  expect offered_for(tab, side, "mi") == ["Miso IV", "Miso III", "Miso II", "Miso"]
  expect offered_for(tab, side, " miso ii ") == ["Miso II", "Miso III"]
  tab.press("enter")
  expect text_of(tab, ".{side} .chosen strong") == "Miso II"
  expect offered_for(tab, side, " miso ii ") == ["Miso III"]
}

test "at Gentle, the room waits for the loom, and goes on once that's closed" {
  set_time_limit(120s)
  tab = open_loom(opening_farm())
  wait(45s)
  expect text_of(tab, ".leaf-count") == "18 leaves"
  tab.click("Close")
  wait(45s)
  expect text_of(tab, ".leaf-count") == "23 leaves"
}
