// Going from a plan to a cloth, by mouse, by finger and by keys.
import json
import test_tabs { BrowserTab, css, open_blank_tab, wait }
import ./art/cloth { spread_of }
import ./helpers/driving {
  open_farm, open_loom, open_room_with_two_cocoons, open_save, plan_piece, text_of, unwind,
  weave_piece,
}
import ./helpers/farms {
  farm_with_handkerchief, farm_with_misos, farm_with_two_ribbons, played_farm,
}
import ./helpers/pixels { crossings_seen, expect_first_handkerchief, row_begins, saved_picture }
import ./helpers/saving { save_around, saved_farm }

with test_tabs

test "a new room's first two skeins make a handkerchief that's just as it was previewed" {
  set_time_limit(240s)
  tab = open_room_with_two_cocoons()
  for cocoon in ["Juno's round cocoon", "Miso's flat sheet"] {
    unwind(tab, cocoon)
    tab.click("Put it on the shelf")
  }

  tab.click("Open the loom")
  plan_piece(tab, "Handkerchief", "Tabby", ["Juno"], ["Miso"])
  scattered = List.filled_by(60, i => (i, i * 37 % 60))
  previewed = crossings_seen(tab, "#preview", :handkerchief, scattered)
  weave_piece(tab)
  expect text_of(tab, "dialog h2") == "Handkerchief 1"
  expect text_of(tab, ".sources strong") == "Juno, meters 1 to 720 | Miso, meters 1 to 720"
  expect crossings_seen(tab, "#cloth", :handkerchief, scattered) == previewed
  expect_first_handkerchief(tab, "#cloth")
  tab.click("Put it on the shelf")
  expect text_of(tab, ".shelf small") == "2 skeins, 1,911 m of silk, 471 m left"
  expect saved_farm(tab).loom == farm_with_handkerchief().loom
}

test "two ribbons are numbered in turn, and the second goes on where the first stopped" {
  set_time_limit(120s)
  tab = open_farm(played_farm())
  for (pattern, weft, shelf) in [
    ("Twill", "Juno", "Miso 1,050 m from a flat sheet | Juno 261 m left of 861 m"),
    ("Basket", "Miso", "Miso 711 m left of 1,050 m | Juno 0 m left of 861 m"),
  ] {
    tab.click("Open the loom")
    plan_piece(tab, "Ribbon", pattern, ["Juno", "Miso"], [weft])
    weave_piece(tab)
    tab.click("Put it on the shelf")
    expect text_of(tab, ".shelf li") == shelf
  }

  expect text_of(tab, ".cloths strong") == "Ribbon 2 | Ribbon 1"
  expect saved_farm(tab).loom == farm_with_two_ribbons().loom
}

fn tab_to(tab: BrowserTab, control: Str, key: Str = "tab") {
  for _ in 0..40 {
    if tab.is_focused(control) { return }
    tab.press(key)
  }

  panic("the keyboard didn't reach {control}")
}

fn press(tab: BrowserTab, control: Str, key: Str = "tab") {
  tab_to(tab, control, key: key)
  tab.press("enter")
}

test "by keyboard alone, a piece is begun, left, unpicked, and then woven to its last row" {
  set_time_limit(240s)
  tab = open_farm(played_farm())
  press(tab, "Open the loom")
  press(tab, "Handkerchief")
  for (side, keys) in [("warp", ["down", "down", "enter"]), ("weft", ["down", "enter", "tab"])] {
    tab_to(tab, "Add a skein to the {side}")
    for key in keys { tab.press(key) }
  }

  press(tab, "Set up the loom")
  expect tab.is_focused("Throw the shuttle")
  for key in ["enter", "space", "right", "left", "right", "right", "enter"] { tab.press(key) }
  press(tab, "Leave it for later", key: "shift+tab")
  expect tab.is_focused("Open the loom") and tab.count(css(".cloths")) == 0
  expect text_of(tab, ".shelf li") == "Miso 330 m left of 1,050 m | Juno 141 m left of 861 m"

  tab.reload()
  press(tab, "Open the loom")
  expect text_of(tab, ".progress") == "7 of 60 rows woven" and not tab.is_visible("Set up the loom")
  expect row_begins(tab, "#loom", :handkerchief, 5) == "Plain Honey Plain Honey"
  expect row_begins(tab, "#loom", :handkerchief, 20) == "Honey Honey Honey Honey"
  press(tab, "Unpick it", key: "shift+tab")
  expect text_of(tab, ".shelf small") == "2 skeins, 1,911 m of silk"
  expect text_of(tab, ".shelf li")
    == "Miso 1,050 m from a flat sheet | Juno 861 m from a round cocoon"

  press(tab, "Set up the loom")
  for _ in 0..59 { tab.press("right") }
  expect text_of(tab, ".progress") == "59 of 60 rows woven" and tab.count(css(".cloths")) == 0
  tab.press("enter")
  expect text_of(tab, "dialog h2") == "Handkerchief 1" and tab.is_focused("Put it on the shelf")
  expect saved_farm(tab).loom == farm_with_handkerchief().loom
  tab.press("enter")
  expect tab.is_focused("Open the loom")
}

test "each stroke of a drag is one throw, and a hover, a tap or a nudge is none" {
  tab = open_loom(farm_with_two_ribbons(rows: 0))
  for x in [100.0, 400.0, 100.0] { tab.point_at(css("#loom"), x, 300.0) }
  tab.click(css("#loom"))
  tab.point_at(css("#loom"), 40.0, 300.0)
  tab.pointer_down()
  rows = [90.0, 200.0, 330.0, 460.0, 400.0, 320.0, 20.0, 300.0].map(x => {
    tab.point_at(css("#loom"), x, 300.0)
    "{text_of(tab, ".progress").cut(' ').0}"
  })

  expect rows.join(" ") == "0 1 1 1 1 2 2 3"
  tab.pointer_up()
  tab.point_at(css("#loom"), 20.0, 300.0)
  expect text_of(tab, ".progress") == "3 of 75 rows woven"
}

test "only the finger that took hold of the shuttle throws it, or lets go of it" {
  tab = open_loom(farm_with_two_ribbons(rows: 0))
  loom = css("#loom")
  expect tab.bounding_box(loom).width == 480.0
  tab.finger_down(loom, 40.0, 300.0)
  tab.finger_down(loom, 100.0, 200.0, finger: 2)
  tab.finger_move(loom, 400.0, 200.0, finger: 2)
  tab.finger_up(finger: 2)
  expect text_of(tab, ".progress") == "0 of 75 rows woven"
  tab.finger_move(loom, 340.0, 300.0)
  expect text_of(tab, ".progress") == "1 of 75 rows woven"
}

test "the shuttle is let go when the window loses the focus" {
  tab = open_loom(farm_with_two_ribbons(rows: 0))
  tab.point_at(css("#loom"), 40.0, 300.0)
  tab.pointer_down()
  tab.hide()
  tab.show()
  tab.point_at(css("#loom"), 340.0, 300.0)
  expect text_of(tab, ".progress") == "0 of 75 rows woven"
}

test "at one frame a second, weaving by itself still takes under ten seconds" {
  tab = open_loom(farm_with_two_ribbons(rows: 0))
  tab.set_frame_rate(1)
  tab.click("Weave it for me")
  wait(10s)
  expect text_of(tab, "dialog h2") == "Ribbon 2"
}

test "weaving by itself can be stopped, and stops when the loom is left" {
  set_time_limit(120s)
  tab = open_loom(farm_with_two_ribbons(rows: 0))
  tab.click("Weave it for me")
  wait(3s)
  tab.click(each("Stop weaving", "Leave it for later"))
  so_far = text_of(tab, ".on-loom")
  wait(15s)
  expect text_of(tab, ".on-loom") == so_far and so_far != "A basket ribbon, 0 of 75 rows woven"
}

test "on a phone, an old save's four skeins make a scarf that can all be seen" {
  set_time_limit(240s)
  old_save = json.encode(farm_with_misos(4)).replace(`,"cleared":[],"loom":{"cloths":[]}`, "")
  expect not old_save.contains("loom")
  (width, height) = each((390, 800), (320, 600))
  tab = open_save(save_around(old_save, revision: 1), phone: (width, height))
  expect text_of(tab, ".shelf small") == "4 skeins, 4,200 m of silk"
  tab.tap("Open the loom")
  plan_piece(tab, "Scarf", "Twill", ["Miso", "Miso II"], ["Miso II", "Miso III", "Miso IV"])
  expect not tab.overflows_horizontally(css("dialog"))
  tab.tap("Set up the loom")
  expect_in_full_view(tab, "#loom")
  tab.finger_down(css("#loom"), 40.0, 100.0)
  for x in [80.0, 190.0, 40.0] { tab.finger_move(css("#loom"), x, 100.0) }
  tab.finger_up()
  expect text_of(tab, ".progress") == "2 of 180 rows woven"
  tab.tap("Weave it for me")
  wait(15s)
  expect text_of(tab, ".warp strong") == "Miso, meters 1 to 1,050 | Miso II, meters 1 to 750"
  expect text_of(tab, ".weft strong")
    == "Miso II, meters 751 to 1,050 | Miso III, meters 1 to 1,050 | Miso IV, meters 1 to 450"
  expect_in_full_view(tab, "#cloth")
  expect saved_picture(tab).name == "Scarf 1.png"
  tab.tap("Put it on the shelf")
  expect tab.texts(css(".shelf li span"))
    == ["600", "0", "0", "0"].map(left => "{left} m left of 1,050 m")
  expect not tab.overflows_horizontally(css("html"))
  tab.tap("Clear away 3 used-up skeins")
  expect not tab.overflows_horizontally(css("dialog"))
  tab.tap("Clear away")
  expect text_of(tab, ".shelf small") == "1 skein, 1,050 m of silk, 600 m left"
  expect tab.is_focused("Open the loom")
}

// The scarf is inside its picture, and that's between the dialog's top and its buttons.
fn expect_in_full_view(tab: BrowserTab, canvas: Str) {
  picture = tab.bounding_box(css(canvas))
  spread = spread_of(:scarf, picture.width)
  expect spread.corner.y >= 0.0 and spread.corner.y + spread.size.y <= cloth_pane.height
  expect picture.y >= tab.bounding_box(css("dialog")).y
  expect picture.y + picture.height <= tab.bounding_box(css("dialog footer")).y
  expect not tab.overflows_horizontally(css("dialog"))
}
