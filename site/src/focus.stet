// Keeps the keyboard's place. A close-up gives the focus back to the button that opened it, but an
// Unwind button goes with its cocoon.
import browser
import ./close_up { CloseUp }
import ./keeper

var opener: HTMLElement? = none

pub fn open_close_up(click: PointerEvent, subject: CloseUp) {
  @opener = browser.event_of(click.handle)?.target?.as<HTMLElement>()
  close_up.look_at(subject)
}

task move_on_from_missing_opener {
  run while close_up.subject is none

  button = @opener.take() else return
  if button.is_connected { return }
  next = if keeper.farm.cocoons.is_empty() { "#feed-everyone" } else { ".chores .unwind" }
  Window.focus_match(next, 0)
}
