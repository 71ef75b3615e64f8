// Reading back what the page's canvases show.
import test_tabs { BrowserTab, TestColor, TestFile, becomes_true, css, wait }
import ../art/brush { Pane, Vector, xy }
import ../art/cloth { cloth_pane, spread_of }
import ../rules/piece { Kind }

// Turns a place in a drawing into pixels from the corner of the canvas that shows it.
pub fn pixel(tab: BrowserTab, canvas: Str, pane: Pane, place: Vector) -> Vector {
  (place - xy(pane.left, 0)) * (tab.bounding_box(css(canvas)).width / pane.width)
}

pub fn color_in(tab: BrowserTab, canvas: Str, pane: Pane, place: Vector) -> TestColor {
  at = pixel(tab, canvas, pane, place)
  tab.color_at(css(canvas), at.x, at.y)
}

pub const tag_paper = TestColor { r: 168, g: 54, b: 108, a: 255 }

// Names the feed that a pixel looks like. It goes by hue, which light and shade leave alone.
pub fn feed_seen(color: TestColor) -> Str {
  (r, g, b) = (F64(color.r), F64(color.g), F64(color.b))
  brightest = max(r, max(g, b))
  if color.a < 100 or brightest < 115.0 { return "nothing" }
  if min(r, min(g, b)) > 0.82 * brightest { return "Plain" }
  match xy(2.0 * r - g - b, 1.732 * (g - b))
      .angle()
      .to_degrees()
      .floor_mod(360.0)
      .to_int_clamped() {
    5..=30 => "Ember"
    31..=70 => "Honey"
    71..=135 => "leaf"
    136..=185 => "Jade"
    186..=235 => "Rain"
    236..=305 => "Dusk"
    else => "Rosehip"
  }
}

// The feeds that a canvas shows at these crossings of a piece, each of which is (thread, row).
pub fn crossings_seen(tab: BrowserTab, canvas: Str, kind: Kind, places: [(Int, Int)]) -> Text {
  wait(500ms)
  spread = spread_of(kind, tab.bounding_box(css(canvas)).width.round())
  seen = places.map(((thread, row)) => {
    middle = spread.corner + xy(F64(thread) + 0.5, F64(row) + 0.5) * spread.pitch
    feed_seen(color_in(tab, canvas, cloth_pane, middle))
  })

  seen.join(" ")
}

pub fn row_begins(tab: BrowserTab, canvas: Str, kind: Kind, row: Int) -> Text {
  crossings_seen(tab, canvas, kind, List.filled_by(4, thread => (thread, row)))
}

// A tabby handkerchief with Juno as its warp and Miso as its weft.
pub fn expect_first_handkerchief(tab: BrowserTab, canvas: Str) {
  expect row_begins(tab, canvas, :handkerchief, 0) == "Honey Plain Honey Plain"
  expect row_begins(tab, canvas, :handkerchief, 1) == "Plain Honey Plain Honey"
  expect crossings_seen(tab, canvas, :handkerchief, [(15, 1), (15, 13), (15, 15), (15, 59)])
    == "Ember Ember Honey Honey"
  expect crossings_seen(tab, canvas, :handkerchief, [(0, 11), (8, 11), (10, 11), (58, 11)])
    == "Rain Rain Plain Plain"
}

// A large picture takes real time to encode, in which the test's clock runs far ahead.
pub fn saved_picture(tab: BrowserTab) -> TestFile {
  tab.click("Save a picture")
  expect becomes_true(60m, () => tab.downloads().size == 1)
  tab.downloads()[0]
}
