// The pace that time passes at in the room.
import ./close_up
import ./frames { each_frame }
import ./keeper
import ./rules/ticks { ticks_per_second }
import ./timekeeper

pub table Pace | label: Str | factor: F64 {
  paused       | "Pause"    | 0.0
  gentle       | "Gentle"   | 1.0
  brisk        | "Brisk"    | 3.0
}

pub var pace = Pace.gentle

// The seconds that have passed in the room, which drawings use for their own small movements.
pub var seconds = 0.0

pub fn set_pace(chosen: Pace) { @pace = chosen }

// A hidden tab gets no frames, so the room waits for it to be shown again.
task keep_time {
  run while timekeeper.is_here and @pace != :paused and close_up.subject is none

  var ticks_due = 0.0
  await each_frame(longest: 250.0, milliseconds => {
    elapsed = milliseconds / 1000.0 * @pace.factor
    @seconds += elapsed
    ticks_due += elapsed * F64(ticks_per_second)
    ticks = ticks_due.floor().to_int_clamped()
    ticks_due -= F64(ticks)
    if elapsed > 0.0 { keeper.run(ticks) }
  })
}
