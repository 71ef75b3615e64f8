// Keeps the keyboard's place. A close-up gives the focus back to the button that opened it, but an
// Unwind button goes with its cocoon.
import browser
import ./keeper { CloseUp }

var opener: HTMLElement? = none

pub fn open_close_up(click: PointerEvent, subject: CloseUp) {
  @opener = browser.event_of(click.handle)?.target?.as<HTMLElement>()
  keeper.look_at(subject)
}

task move_on_from_missing_opener {
  run while keeper.close_up is none

  button = @opener.take() else return
  if button.is_connected { return }
  next = if keeper.farm.cocoons.is_empty() { "#feed-everyone" } else { ".chores .unwind" }
  Window.focus_match(next, 0)
}
