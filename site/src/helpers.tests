// What the page tests share.
import json
import test_tabs {
  BrowserTab, TestColor, TestFile, becomes_true, css, open_blank_tab, open_tab, wait,
}
import ./art/brush { Pane, Vector, xy }
import ./art/cloth { cloth_pane, spread_of }
import ./art/room { stand_pane, tree_pane }
import ./rules/cocoon { Skein }
import ./rules/family { Family, Name }
import ./rules/farm { Farm }
import ./rules/loom { Plan }
import ./rules/opening { opening_farm }
import ./rules/piece { Kind }
import ./rules/thread { Dye }

// Few frames make a long wait quick, and four a second are enough for the room to keep time.
pub fn open_room() -> BrowserTab {
  tab = open_tab("/")
  tab.set_frame_rate(4)
  tab
}

pub fn open_saved_room(farm_json: Str) -> BrowserTab {
  tab = open_blank_tab()
  tab.store(:local, "silk-room", "\{\"revision\":1,\"farm\":{farm_json}}")
  tab.visit("/")
  tab.set_frame_rate(4)
  tab
}

pub fn open_on_phone(farm_json: Str, width: Int, height: Int) -> BrowserTab {
  tab = open_blank_tab()
  tab.add_touch_screen()
  tab.resize(width, height)
  tab.store(:local, "silk-room", "\{\"revision\":1,\"farm\":{farm_json}}")
  tab.visit("/")
  tab.set_frame_rate(4)
  tab
}

// All five have eaten their fill, in stripes of their own, and the frame is bare.
pub fn farm_ready_to_spin() -> Farm {
  var farm = Farm()
  for family in Family.all { farm.hatch(family) }
  while farm.worms.any(worm => worm.stage != :seeking) {
    if farm.hungriest() is some(family) and farm.tree.first_leaf() is some(stalk) {
      dye = Dye.all[(farm.worm(family).meals.size / (1 + Int(family)) + Int(family)) % Dye.all.size]
      farm.feed(family, stalk, dye) catch _ { panic("it wanted a leaf, and there was one") }
    }

    farm.tick()
  }

  farm
}

pub fn saved_farm(tab: BrowserTab) -> Farm {
  text = tab.stored(:local, "silk-room") else panic("it has been saved")
  json.parse(text).at("farm").decode<Farm>()
}

pub const juno = Name { family: :juno }
pub const miso = Name { family: :miso }

// A new room after 15 seconds at Brisk, with Juno's silk unwound and then Miso's.
pub fn played_farm() -> Farm {
  var farm = opening_farm()
  for _ in 0..450 { farm.tick() }
  farm.unwind(juno, 210)
  farm.unwind(miso, 210)
  farm
}

pub fn weave(edit farm: Farm, plan: Plan) {
  farm.set_up(plan)
  farm.throw_shuttle(plan.kind.rows)
}

pub fn farm_with_handkerchief() -> Farm {
  var farm = played_farm()
  weave(edit farm, Plan { kind: :handkerchief, warp: [juno], weft: [miso] })
  farm
}

// The second ribbon has only this many of its 75 rows.
pub fn farm_with_two_ribbons(rows: Size = 75) -> Farm {
  var farm = played_farm()
  weave(edit farm, Plan { weave: :twill, warp: [juno, miso], weft: [juno] })
  farm.set_up(Plan { weave: :basket, warp: [juno, miso], weft: [miso] })
  farm.throw_shuttle(rows)
  farm
}

pub fn farm_with_juno_cleared() -> Farm {
  var farm = farm_with_two_ribbons()
  farm.clear_away([juno])
  farm
}

// This many skeins, from Miso on, each striped like Miso's.
pub fn farm_with_misos(count: Size) -> Farm {
  skein = played_farm().skeins[1]
  Farm.rescued(List.filled_by(count, i => Skein {
    ..skein,
    spinner: Name { ..miso, generation: i + 1 },
  }))
}

pub fn open_paused_room() -> BrowserTab {
  tab = open_room()
  tab.click("Pause")
  tab
}

// A new room, paused once Miso's sheet is ready to be unwound as well as Juno's cocoon.
pub fn open_room_with_two_cocoons() -> BrowserTab {
  tab = open_room()
  tab.click("Brisk")
  wait(15s)
  tab.click("Pause")
  tab
}

pub fn text_of(tab: BrowserTab, selector: Str) -> Text { tab.texts(css(selector)).join(" | ") }

pub fn status_of(tab: BrowserTab, family: Str) -> Text { text_of(tab, ".worm.{family} p") }

// The feeds of the leaves that a silkworm has been served.
pub fn meals_of(tab: BrowserTab, family: Str) -> List<Text> {
  places = List.filled_by(15, i => css(".{family} .meals li:nth-child({i + 1})"))
  places.filter_map(place => tab.attribute(place, "title"))
}

// Juno's pattern is 21 eights each of 4, 5, 4 and 3 meters, over and over, and each leaf gives 14
// eights. So her 3 honey leaves give 21 × 4 + 21 × 5 meters, and so on.
pub const junos_stripes: List<Text> = [
  "Honey 189 m", "Ember 105 m", "Rosehip 161 m", "Dusk 126 m", "Rain 147 m", "Jade 133 m",
]

// Turns a place in a drawing into pixels from the corner of the canvas that shows it.
pub fn pixel(tab: BrowserTab, canvas: Str, pane: Pane, place: Vector) -> Vector {
  (place - xy(pane.left, 0)) * (tab.bounding_box(css(canvas)).width / pane.width)
}

// The canvas that shows a place in the room, and the pixel that it's at.
fn on_screen(tab: BrowserTab, place: Vector) -> (Text, Vector) {
  (canvas, pane) = if place.x < stand_pane.left {
    ("#tree", tree_pane)
  } else {
    ("#stand", stand_pane)
  }

  (css(canvas), pixel(tab, canvas, pane, place))
}

// Moves the pointer to a place in the room.
pub fn point(tab: BrowserTab, place: Vector) {
  (canvas, at) = on_screen(tab, place)
  tab.point_at(canvas, at.x, at.y)
}

pub fn swipe(tab: BrowserTab, from: Vector, to: Vector) {
  ((first, start), (last, end)) = (on_screen(tab, from), on_screen(tab, to))
  tab.finger_down(first, start.x, start.y)
  tab.finger_move(last, end.x, end.y)
  tab.finger_up()
}

pub fn drag(tab: BrowserTab, from: Vector, to: Vector) {
  point(tab, from)
  tab.pointer_down()
  point(tab, to)
  tab.pointer_up()
}

pub fn tap(tab: BrowserTab, place: Vector) { drag(tab, place, place) }

pub fn color_in(tab: BrowserTab, canvas: Str, pane: Pane, place: Vector) -> TestColor {
  at = pixel(tab, canvas, pane, place)
  tab.color_at(css(canvas), at.x, at.y)
}

pub const tag_paper = TestColor { r: 168, g: 54, b: 108, a: 255 }

// Names the feed that a pixel looks like. It goes by hue, which light and shade leave alone.
pub fn feed_seen(color: TestColor) -> Str {
  (r, g, b) = (F64(color.r), F64(color.g), F64(color.b))
  brightest = max(r, max(g, b))
  if color.a < 100 or brightest < 115.0 { return "nothing" }
  if min(r, min(g, b)) > 0.82 * brightest { return "Plain" }
  match xy(2.0 * r - g - b, 1.732 * (g - b))
      .angle()
      .to_degrees()
      .floor_mod(360.0)
      .to_int_clamped() {
    5..=30 => "Ember"
    31..=70 => "Honey"
    71..=135 => "leaf"
    136..=185 => "Jade"
    186..=235 => "Rain"
    236..=305 => "Dusk"
    else => "Rosehip"
  }
}

// The feeds that a canvas shows at these crossings of a piece, each of which is (thread, row).
pub fn crossings_seen(tab: BrowserTab, canvas: Str, kind: Kind, places: [(Int, Int)]) -> Text {
  wait(500ms)
  spread = spread_of(kind, tab.bounding_box(css(canvas)).width.round())
  seen = places.map(((thread, row)) => {
    middle = spread.corner + xy(F64(thread) + 0.5, F64(row) + 0.5) * spread.pitch
    feed_seen(color_in(tab, canvas, cloth_pane, middle))
  })

  seen.join(" ")
}

pub fn row_begins(tab: BrowserTab, canvas: Str, kind: Kind, row: Int) -> Text {
  crossings_seen(tab, canvas, kind, List.filled_by(4, thread => (thread, row)))
}

// A tabby handkerchief with Juno as its warp and Miso as its weft.
pub fn expect_first_handkerchief(tab: BrowserTab, canvas: Str) {
  expect row_begins(tab, canvas, :handkerchief, 0) == "Honey Plain Honey Plain"
  expect row_begins(tab, canvas, :handkerchief, 1) == "Plain Honey Plain Honey"
  expect crossings_seen(tab, canvas, :handkerchief, [(15, 1), (15, 13), (15, 15), (15, 59)])
    == "Ember Ember Honey Honey"
  expect crossings_seen(tab, canvas, :handkerchief, [(0, 11), (8, 11), (10, 11), (58, 11)])
    == "Rain Rain Plain Plain"
}

// A large picture takes real time to encode, in which the test's clock runs far ahead.
pub fn saved_picture(tab: BrowserTab) -> TestFile {
  tab.click("Save a picture")
  expect becomes_true(60m, () => tab.downloads().size == 1)
  tab.downloads()[0]
}

pub fn open_loom(farm: Farm) -> BrowserTab {
  tab = open_saved_room(json.encode(farm))
  tab.click("Open the loom")
  tab
}

// Fills in the planner, which has to be open with no skeins chosen.
pub fn plan_piece(tab: BrowserTab, kind: Str, weave_name: Str, warp: [Str], weft: [Str]) {
  tab.click(kind)
  tab.click(weave_name)
  for (side, names) in [("warp", warp), ("weft", weft)] {
    for name in names {
      tab.click("Add a skein to the {side}")
      offered = tab.texts(css("[role=option] strong"))
      index = offered.find_where(it => it == name) else panic("{name} isn't offered")
      tab.click(css("[role=option]:nth-child({index + 1})"))
    }
  }
}

pub fn weave_piece(tab: BrowserTab) {
  tab.click("Set up the loom")
  tab.click("Weave it for me")
  wait(15s)
}

pub fn unwind(tab: BrowserTab, cocoon: Str) {
  tab.click("Unwind {cocoon}")
  tab.click("Wind it for me")
  wait(16s)
}

// In a new room, Bao and Tansy fill a Star. One of them is unwound, and Pip spins in her place.
pub fn open_star_that_pip_joined(unwound: Str) -> BrowserTab {
  tab = open_paused_room()
  tab.click("Star")
  for _ in 0..2 { tab.click("Feed Bao") }
  for _ in 0..10 { tab.click("Feed Tansy") }
  tab.click("Brisk")
  wait(25s)
  for _ in 0..14 { tab.click("Feed Pip") }
  wait(50s)
  unwind(tab, "{unwound}'s tangled double")
  tab.click("Put it on the shelf")
  wait(25s)
  tab.click("Pause")
  tab
}

// In a new room, a third twig goes through Juno's cross, and Bao joins her.
pub fn open_cross_that_bao_joined() -> BrowserTab {
  tab = open_paused_room()
  drag(tab, xy(570, 130), xy(730, 130))
  for _ in 0..2 { tab.click("Feed Bao") }
  tab.click("Brisk")
  wait(35s)
  tab.click("Pause")
  tab
}
