// The farm that's on the page, and the clock that runs it.
import widgets/toasts
import ./rules/refusal { Refusal }
import ./rules/family { Name }
import ./rules/farm { Farm }
import ./rules/opening { opening_farm }
import ./rules/ticks { ticks_per_second }

pub table Pace | label: Str | factor: F64 {
  paused       | "Pause"    | 0.0
  gentle       | "Gentle"   | 1.0
  brisk        | "Brisk"    | 3.0
}

pub var farm = opening_farm()
pub var pace = Pace.gentle

// The seconds that have passed in the room, which drawings use for their own small movements.
pub var seconds = 0.0

// Whose silk is being looked at close up. The room waits meanwhile, so that nobody goes hungry.
pub var close_up: Name? = none

pub fn look_at(spinner: Name) { @close_up = spinner }
pub fn look_away() { @close_up = none }
pub fn unwind(spinner: Name, count: Size) { @farm.unwind(spinner, count) }

pub fn set_pace(chosen: Pace) { @pace = chosen }

// Every change that a person makes goes through here.
pub fn attempt(change: fn(edit Farm) fails Refusal) {
  change(edit @farm) catch refusal { explain(refusal) }
}

pub fn explain(refusal: Refusal) { toasts.show(refusal.reason, duration: 3s) }

task keep_time {
  run while @pace != :paused and @close_up is none

  var ticks_due = 0.0
  var last_frame = await Window.next_frame()
  loop {
    now = await Window.next_frame()

    // A hidden tab gets no frames, and the room waits for its keeper to come back.
    elapsed = min(now - last_frame, 250.0) / 1000.0 * @pace.factor
    last_frame = now
    @seconds += elapsed
    ticks_due += elapsed * F64(ticks_per_second)
    while ticks_due >= 1.0 {
      @farm.tick()
      ticks_due -= 1.0
    }
  }
}
