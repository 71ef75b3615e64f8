import test_tabs { css }
import ./art/cloth { spread_of }
import ./helpers/driving { open_farm, text_of }
import ./helpers/farms { farm_with_handkerchief, farm_with_two_ribbons, weave }
import ./helpers/pixels { color_in, expect_first_handkerchief, row_begins, saved_picture }
import ./rules/cocoon { Shape, Skein }
import ./rules/family { Name }
import ./rules/farm { Farm }
import ./rules/loom { Plan }
import ./rules/thread { Stretch }

with test_tabs

test "a cloth's close-up shows its crossings, says what it's made of, and saves a picture" {
  set_time_limit(120s)
  tab = open_farm(farm_with_handkerchief())
  tab.press_in("Look at Handkerchief 1", "enter")
  expect_first_handkerchief(tab, "#cloth")
  expect text_of(tab, ".sources strong") == "Juno, meters 1 to 720 | Miso, meters 1 to 720"
  picture = saved_picture(tab)
  expect picture.name == "Handkerchief 1.png" and picture.body[1..4] == "PNG".bytes
  expect picture.body.be32(16) == 1440 and picture.body.size > 100_000
  tab.press("escape")
  expect tab.is_focused("Look at Handkerchief 1")
}

test "a twill ribbon and a basket one are shown newest first, each in its weave" {
  tab = open_farm(farm_with_two_ribbons())
  expect text_of(tab, ".cloths li") == "Ribbon 2 Basket | Ribbon 1 Twill"
  tab.click("Look at Ribbon 1")
  expect text_of(tab, ".sources strong") == "Juno, meters 1 to 300 | Juno, meters 301 to 600"
  expect row_begins(tab, "#cloth", :ribbon, 0) == "Honey Honey Rosehip Rosehip"
  expect row_begins(tab, "#cloth", :ribbon, 1) == "Honey Rosehip Rosehip Honey"
  tab.click("Put it on the shelf")
  tab.click("Look at Ribbon 2")
  expect tab.texts(css(".warp li"))
    == ["Juno, meters 601 to 861 Rain 128 m, Jade 133 m", "Miso, meters 1 to 39 Plain 39 m"]
  expect text_of(tab, ".weft strong") == "Miso, meters 40 to 339"
  for row in 0..2 {
    expect row_begins(tab, "#cloth", :ribbon, row) == "Rain Rain Plain Plain"
  }

  expect row_begins(tab, "#cloth", :ribbon, 2) == "Plain Plain Rain Rain"
}

fn rain_skein(generation: Int, shape: Shape, meters: Int) -> Skein {
  stripes = [Stretch { dye: :rain, meters }]
  Skein { spinner: Name { family: :bao, generation }, shape, stripes }
}

test "threads have shadow between them, which slubs fill only where a double's silk lies" {
  set_time_limit(120s)
  skeins = [rain_skein(1, :double, 150), rain_skein(2, :round, 450)]
  var farm = Farm.rescued(skeins)
  names = skeins.map(skein => skein.spinner)
  weave(edit farm, Plan { warp: names, weft: names })
  tab = open_farm(farm)
  tab.click("Look at Ribbon 1")
  expect row_begins(tab, "#cloth", :ribbon, 0) == "Rain Rain Rain Rain"

  // The double is the first ten warp threads. This looks at the left edge of each of their floats.
  spread = spread_of(:ribbon, tab.bounding_box(css("#cloth")).width)
  bright_edges = [0, 12].map(first => {
    List.filled_by(150, i => (first + i % 4 * 2, i / 4 * 2)).count(((thread, row)) => {
      edge = spread.corner + xy(F64(thread) + 0.05, F64(row) + 0.5) * spread.pitch
      color_in(tab, "#cloth", cloth_pane, edge).b > 205
    })
  })

  expect 5 <= bright_edges[0] <= 50 and bright_edges[1] == 0
}

test "a long row of cloths shows its newest six, and offers the rest" {
  skein = rain_skein(1, :round, 4800)
  var farm = Farm.rescued([skein])
  expect open_farm(farm).count(css(".cloths")) == 0
  for _ in 0..8 {
    weave(edit farm, Plan { warp: [skein.spinner], weft: [skein.spinner] })
  }

  tab = open_farm(farm)
  expect tab.texts(css(".cloths strong")) == List.filled_by(6, i => "Ribbon {8 - i}")
  tab.click("Show older cloths")
  expect tab.count(css(".cloths li")) == 8 and not tab.is_visible("Show older cloths")
}
