// The farm that's on the page, and the copy that the browser keeps.
import browser
import json { Json }
import storage
import widgets/toasts
import ./rules/cocoon { Skein }
import ./rules/damage {
  has_every_piece_in, is_workable, largest_count, readable_cleared, readable_cloths,
  readable_skeins,
}
import ./rules/farm { Farm }
import ./rules/loom { Cloth }
import ./rules/opening { opening_farm }
import ./rules/refusal { Refusal }
import ./rules/stock { stock_of }
import ./timekeeper

// Each change raises the revision, so that a tab can tell when it has fallen behind.
data Save { revision: Int = 0, farm: Farm? = none, rescued: Size? = none, rescued_cloths: Size = 0 }
Save is Json

const save_key = "silk-room"

// The page never saves without a room, so a save that has none is damaged.
fn read_save(text: Str) -> Save? {
  found = try json.try_decode<Save>(text)
  room = try found.farm
  is_whole =
    found.revision <= largest_count and is_workable(room) and has_every_piece_in(room, text)
  if is_whole { found } else { none }
}

live saved = storage.slot(
  save_key,
  Save {},
  from_text: read_save,
  shows_notice: false,
  on.outside_change: hear_save(),
)

live marks = storage.watch(timekeeper.mark_key, on.outside_change: catch_up())
pub live is_unsaved = @saved.has_failed

var revision = @saved.value.revision
pub var farm = saved_room() else opening_farm()

// The farm changes at every tick and these seldom do, so the stock isn't counted again each time.
live shelved = @farm.skeins
pub live loom = @farm.loom
live cuts = @loom.cuts()
pub live stock = stock_of(@shelved, @cuts)

// How many skeins and cloths were rescued from a damaged save, until the notice is dismissed.
pub var rescued = @saved.value.rescued
pub var rescued_cloths = @saved.value.rescued_cloths

var has_run_unsaved = false

// Every change that a person makes goes through here.
pub fn attempt(change: fn(edit Farm) fails Refusal) {
  catch_up()
  change(edit @farm) catch refusal { return explain(refusal) }
  save()
}

// Lets a frame's time pass, which may be less than a tick.
pub fn run(ticks: Int) {
  for _ in 0..ticks { @farm.tick() }
  @has_run_unsaved = true
}

// A window that has been open since before there was a loom drops it from each save. The slot there
// keeps the last text that had one.
fn saved_room() -> Farm? {
  room = try @saved.value.farm
  replaced = Storage.get(:local, "{save_key}.replaced") else return room
  if Storage.get(:local, save_key)?.contains(`"loom"`) == true { return room }
  earlier = read_save(replaced)?.farm else return room
  room.with_loom(earlier.loom) else room
}

// After a failed save the slot no longer hears other tabs. `change` then goes on failing if one of
// them has saved, where `set` would erase its work.
fn save(step: Int = 1) {
  @revision += step
  latest = Save {
    revision: @revision,
    farm: @farm,
    rescued: @rescued,
    rescued_cloths: @rescued_cloths,
  }

  @saved.change(it => it = copy latest)
}

// Takes up what another tab has done, which this one's next save would otherwise erase. A window
// that isn't keeping time has just what's saved, so it drops any running of its own since then.
fn catch_up() {
  timekeeper.give_way_if_replaced()
  @saved.read_again()
  undo_needless_rescue()
  is_behind = not timekeeper.is_here or @saved.value.revision > @revision
  if damaged_text() is some(text) {
    take_up_damaged(text)
  } else if is_behind and saved_room() is some(latest) {
    @farm = latest
    @revision = @saved.value.revision
    @rescued = @saved.value.rescued
    @rescued_cloths = @saved.value.rescued_cloths
  }
}

// Storage has no lock, so the window that kept time before may save once more before it hears of
// the change, and one that's behind may save over damage. If that lands on something that was done
// here, this puts it back.
fn hear_save() {
  catch_up()
  is_overwritten = timekeeper.is_here and @saved.value.farm is some(other) and other != @farm
  if is_overwritten and (timekeeper.has_followed or has_been_damaged()) { save() }
}

fn has_been_damaged() -> Bool { Storage.get(:local, "{save_key}.unread") is not none }

// These come before the page's own handlers. A screen reader may send a click with no press.
task take_over_when_used {
  window.on_pointerdown(_ => take_over(), capture: true)
  window.on_keydown(_ => take_over(), capture: true)
  window.on_click(_ => take_over(), capture: true)
  document.on_visibilitychange(_ => if Window.is_visible() { take_over() })
}

fn take_over() {
  catch_up()
  timekeeper.take_over()
}

task rescue_on_opening {
  if @saved.is_unreadable { rescue() }
}

fn damaged_text() -> Text? {
  if @saved.is_unreadable { Storage.get(:local, save_key) } else { none }
}

// A room that's open is better than a rescued one, unless a rescue would add to its shelf. It may
// still have missed a clearing, which it mustn't undo.
fn take_up_damaged(text: Str) {
  skeins = readable_skeins(text)
  if would_add(skeins, readable_cloths(text)) {
    if timekeeper.is_here { rescue() }
    return
  }

  @farm.clear_away(readable_cleared(text, skeins))

  // The slot won't save the same revision again. A window that follows goes back one, since a later
  // one would take back the running of the window that keeps time.
  save(step: if timekeeper.is_here { 1 } else { -1 })
}

fn would_add(skeins: [Skein], cloths: [Cloth]) -> Bool {
  skeins.any(
    skein => @farm.skein_of(skein.spinner) is none and not @farm.cleared.has(skein.spinner)
  ) or cloths.any(cloth => @farm.loom.could_keep(cloth))
}

// A window that opens on a damaged save rescues it as revision 1, maybe before this one has noticed
// the damage. Until that room has been played in, this one is still the better.
fn undo_needless_rescue() {
  (room, count) = (@saved.value.farm else return, @saved.value.rescued else return)
  is_anothers = @revision != 1 or @rescued != count
  if @saved.value.revision == 1 and is_anothers and not would_add(room.skeins, room.loom.cloths) {
    @farm.clear_away(room.cleared)
    @revision = max(@revision, 1)
    save()
  }
}

// The slot keeps the damaged text, under another key, as the new room is saved.
fn rescue() {
  text = damaged_text() else ""
  found = readable_skeins(text)
  cleared = Set.of(@farm.cleared + readable_cleared(text, found)).keys()
  skeins = @farm.skeins + found
  cloths = @farm.loom.cloths + readable_cloths(text)
  if not skeins.is_empty() or not cloths.is_empty() {
    @farm = Farm.rescued(skeins, cloths: cloths, cleared: cleared)
  }

  @rescued = @farm.skeins.size
  @rescued_cloths = @farm.loom.cloths.size
  save()
}

pub fn dismiss_rescue() {
  catch_up()
  @rescued = none
  save()
}

// The warning that stays is on the shelf, which is usually out of sight.
task warn_of_failed_save {
  run while @is_unsaved

  toasts.show("This tab has stopped saving the room.", kind: :warning)
}

// Time passes for every frame, and is only saved now and then, and as the tab is hidden or left.
task save_as_time_passes {
  loop {
    await sleep(2s)
    catch_up_and_save()
  }
}

task save_on_leaving {
  loop {
    await Window.wait_for(["visibilitychange", "pagehide"])
    catch_up_and_save()
  }
}

// Even a room that's waiting has to catch up, since it may not have heard of damage to the save.
pub fn catch_up_and_save() {
  catch_up()
  if @has_run_unsaved and timekeeper.is_here { save() }
  @has_run_unsaved = false
}

pub fn explain(refusal: Refusal) { toasts.show(refusal.reason, duration: 3s) }
