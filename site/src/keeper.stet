// The farm that's on the page, the clock that runs it, and the copy that the browser keeps.
import json { Json }
import storage
import widgets/toasts
import ./rules/damage { is_workable, largest_count, readable_skeins }
import ./rules/family { Name }
import ./rules/farm { Farm }
import ./rules/opening { opening_farm }
import ./rules/refusal { Refusal }
import ./rules/ticks { ticks_per_second }

pub table Pace | label: Str | factor: F64 {
  paused       | "Pause"    | 0.0
  gentle       | "Gentle"   | 1.0
  brisk        | "Brisk"    | 3.0
}

// Each save has a higher revision than the last, so that a tab can tell when it has fallen behind.
data Save { revision: Int = 0, farm: Farm? = none, rescued: Size? = none }
Save is Json

const save_key = "silk-room"

// The page never saves without a room, so a save that has none is damaged.
fn read_save(text: Str) -> Save? {
  found = try json.try_decode<Save>(text)
  if found.revision <= largest_count and is_workable(try found.farm) { found } else { none }
}

live saved = storage.slot(save_key, Save {}, from_text: read_save, shows_notice: false, on.outside_change: catch_up())
pub live is_unsaved = @saved.has_failed

var revision = @saved.value.revision
pub var farm = @saved.value.farm else opening_farm()
pub var pace = Pace.gentle

// How many skeins were rescued from a damaged save, until the notice of that is dismissed.
pub var rescued = @saved.value.rescued

// The seconds that have passed in the room, which drawings use for their own small movements.
pub var seconds = 0.0
var seconds_saved = 0.0

// Whose silk is being looked at close up. The room waits meanwhile, so that nobody goes hungry.
pub var close_up: Name? = none

pub fn look_at(spinner: Name) { @close_up = spinner }
pub fn look_away() { @close_up = none }

pub fn set_pace(chosen: Pace) { @pace = chosen }

// Every change that a person makes goes through here.
pub fn attempt(change: fn(edit Farm) fails Refusal) {
  catch_up()
  change(edit @farm) catch refusal { return explain(refusal) }
  save()
}

// After a failed save the slot no longer hears other tabs. `change` then goes on failing if one of
// them has saved, where `set` would erase its work.
fn save() {
  @revision += 1
  latest = Save { revision: @revision, farm: @farm, rescued: @rescued }
  @saved.change(it => it = copy latest)
}

// Takes up what another tab has done, which this one's next save would otherwise erase.
fn catch_up() {
  @saved.read_again()
  if @saved.value.revision > @revision and @saved.value.farm is some(newer) {
    @farm = newer
    @revision = @saved.value.revision
    @rescued = @saved.value.rescued
  }
}

// The slot keeps the damaged text, under another key, as the new room is saved.
task rescue_damaged_save {
  if not @saved.is_unreadable { return }
  skeins = readable_skeins(Storage.get(:local, save_key) else return)
  if not skeins.is_empty() { @farm = Farm.rescued(skeins) }
  @rescued = @farm.skeins.size
  save()
}

pub fn dismiss_rescue() {
  catch_up()
  @rescued = none
  save()
}

// The warning that stays is on the shelf, which is usually out of sight.
task warn_of_failed_save {
  run while @is_unsaved

  toasts.show("This tab has stopped saving the room.", kind: :warning)
}

// Time passes for every frame, and is only saved now and then, and as the tab is hidden or left.
task save_as_time_passes {
  loop {
    await sleep(2s)
    save_time()
  }
}

task save_on_leaving {
  loop {
    await Window.wait_for(["visibilitychange", "pagehide"])
    save_time()
  }
}

fn save_time() {
  if @seconds == @seconds_saved { return }
  @seconds_saved = @seconds
  catch_up()
  save()
}

pub fn explain(refusal: Refusal) { toasts.show(refusal.reason, duration: 3s) }

task keep_time {
  run while @pace != :paused and @close_up is none

  var ticks_due = 0.0
  var last_frame = await Window.next_frame()
  loop {
    now = await Window.next_frame()

    // A hidden tab gets no frames, and the room waits for its keeper to come back.
    elapsed = min(now - last_frame, 250.0) / 1000.0 * @pace.factor
    last_frame = now
    @seconds += elapsed
    ticks_due += elapsed * F64(ticks_per_second)
    while ticks_due >= 1.0 {
      @farm.tick()
      ticks_due -= 1.0
    }
  }
}
