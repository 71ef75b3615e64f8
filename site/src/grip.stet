// One pointer's hold on something, from its press until it's let go. T is whatever its owner has to
// remember about the gesture meanwhile.

pub helper grip<T: Copy + Owned>(on.leave) {
  var holder = 0
  pub var held: T? = none

  pub fn is_second_finger(event: PointerEvent) -> Bool { @held is not none and event.id != @holder }

  // Only the main button takes hold, and not while another pointer has. This says whether it did.
  pub fn take_hold(event: PointerEvent, gesture: T) -> ignorable Bool {
    if event.button != 0 or is_second_finger(event) { return false }
    (@holder, @held) = (event.id, gesture)
    true
  }

  // The gesture, if it's this pointer's.
  pub fn held_by(event: PointerEvent) -> T? {
    if event.id == @holder { @held } else { none }
  }

  pub fn update(gesture: T) { @held = gesture }

  pub fn let_go(event: PointerEvent) {
    if event.id == @holder { cancel() }
  }

  pub fn cancel() { @held = none }

  // A button that's let go in another window is never reported.
  task cancel_on_leaving {
    loop {
      await Window.wait_for(["blur"])
      cancel()
      on.leave()
    }
  }
}
