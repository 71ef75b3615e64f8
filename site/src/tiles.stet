// The rows of tiles that the skeins and the cloths are shown in.
import ./close_up { CloseUp }
import ./focus

// A tile takes a while to paint, so a long shelf is shown a few at a time, from its last item back.
// `plural` is what they're called, such as "skeins".
pub view Tiles<T: Copy + Owned>(
  plural: Literal,
  items: [T],
  at_a_time: Size,
  name: fn(T) -> Text,
  tile: view(T),
) {
  var shown = at_a_time
  live newest = items[max(items.size - @shown, 0)..].reversed()

  // The button goes with its last press, and hands the focus to the first tile that it has shown.
  fn show_older() {
    first = @shown
    @shown += at_a_time
    if items.size <= @shown { Window.focus_match("#{plural} button", first) }
  }

  <ul id={plural}>
    for item in @newest key name(item) { <li>tile(item)</li> }
  </ul>
  if items.size > @shown {
    <p><button on.click={show_older()}>"Show older {plural}"</button></p>
  }
}

// A button that opens a close-up. Its child is the picture.
pub view Tile(subject: CloseUp, title: Str, note: Str, children: view(), ...button) {
  <button class="plain tile" on.click={focus.open_close_up(event, subject)} ...>
    children()
    <strong>{title}</strong>
    <span>{note}</span>
  </button>
}
