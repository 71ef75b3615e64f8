// The dark ground that silk is shown against close up, and the words that go under it.
import browser
import ./brush { Pane, Pen, blend, xy }

pub fn draw_backdrop(pen: Pen, pane: Pane) {
  pen.fill_style = blend(pen, xy(0, 0), xy(0, pane.height), ["#182040", "#2e3d68"])
  pen.fill_rect(0, 0, pane.width + 1.0, pane.height + 1.0)
}

// It's centered across the pane.
pub fn draw_caption(pen: Pen, pane: Pane, text: Str, font_size: Int, baseline: F64) {
  pen.font = "italic {font_size}px 'Iowan Old Style', Palatino, Georgia, serif"
  pen.text_align = :center
  pen.fill_style = "#e9dfc8"
  pen.fill_text(text, pane.width / 2.0, baseline)
}
