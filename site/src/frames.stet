// The loop behind everything that moves by itself.

// Calls `step` at every frame, for ever, with the milliseconds since the one before. A slow frame
// counts for no more than `longest`, and so does all the time that a tab was hidden.
pub fn each_frame(step: fn(F64), longest: F64 = F64.infinity()) {
  var last_frame = await Window.next_frame()
  loop {
    now = await Window.next_frame()
    step(min(now - last_frame, longest))
    last_frame = now
  }
}
