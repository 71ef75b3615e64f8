// Which window keeps time. Each leaves a new mark in storage as it's used, and the latest one wins.
import browser
import page
import widgets/toasts

pub const mark_key = "silk-room-timekeeper"

pub var is_here = true

// Whether this window has ever had to follow another.
pub var has_followed = false

// A window that can't store its mark tells the others directly.
var channel = BroadcastChannel(mark_key)

// This window's mark, or if that couldn't be stored, the one that it was meant to replace.
var mark = leave_mark()

fn leave_mark() -> Text? {
  if not Storage.set(:local, mark_key, page.uuid()) { @channel.post_message(none) }
  Storage.get(:local, mark_key)
}

pub fn take_over() {
  @mark = leave_mark()
  @is_here = true
}

task give_way_when_told { @channel.on_message(_ => give_way()) }

pub fn give_way_if_replaced() {
  if Storage.get(:local, mark_key) is some(latest) and latest != @mark { give_way() }
}

fn give_way() { (@is_here, @has_followed) = (false, true) }

// A toast with a button goes when its task stops, and it moves nothing from under the tap.
task say_when_following {
  run while not @is_here

  message = "The room is in use in another window. Tap anywhere to carry on here."
  _ = await toasts.show_with_button(message, "Carry on", duration: 0s)
}
