// The farm that's on the page, and the copy that the browser keeps.
import browser
import storage
import widgets/toasts
import ./rules/cocoon { Skein }
import ./rules/damage { readable_cleared, readable_cloths, readable_skeins }
import ./rules/farm { Farm }
import ./rules/loom { Cloth }
import ./rules/opening { opening_farm }
import ./rules/refusal { Refusal }
import ./rules/stock { stock_of }
import ./save { Notice, Save }
import ./save_slot { save_slot }
import ./timekeeper

live saved = save_slot(on.outside_change: hear_save())
live marks = storage.watch(timekeeper.mark_key, on.outside_change: catch_up())
pub live is_unsaved = @saved.has_failed

var revision = @saved.latest.revision
pub var farm = @saved.farm() else opening_farm()
pub var notice = @saved.latest.notice()

// The farm changes at every tick and these seldom do, so the stock isn't counted again each time.
live shelved = @farm.skeins
pub live loom = @farm.loom
live cuts = @loom.cuts()
pub live stock = stock_of(@shelved, @cuts)

var has_run_unsaved = false

// Every change that a person makes goes through here.
pub fn attempt(change: fn(edit Farm) fails Refusal) {
  catch_up()
  change(edit @farm) catch refusal { return explain(refusal) }
  save()
}

// Lets a frame's time pass, which may be less than a tick.
pub fn run(ticks: Int) {
  for _ in 0..ticks { @farm.tick() }
  @has_run_unsaved = true
}

fn save(step: Int = 1) {
  @revision += step
  @saved.write(Save(@revision, @farm, @notice))
}

// Takes up what another tab has done, which this one's next save would otherwise erase. A window
// that isn't keeping time has just what's saved, so it drops any running of its own since then.
fn catch_up() {
  timekeeper.give_way_if_replaced()
  @saved.read_again()
  undo_needless_rescue()
  is_behind = not timekeeper.is_here or @saved.latest.revision > @revision
  if @saved.damaged_text() is some(text) {
    take_up_damaged(text)
  } else if is_behind and @saved.farm() is some(latest) {
    @farm = latest
    @revision = @saved.latest.revision
    @notice = @saved.latest.notice()
  }
}

// Storage has no lock, so the window that kept time before may save once more before it hears of
// the change, and one that's behind may save over damage. If that lands on something that was done
// here, this puts it back.
fn hear_save() {
  catch_up()
  is_overwritten = timekeeper.is_here and @saved.latest.farm is some(other) and other != @farm
  if is_overwritten and (timekeeper.has_followed or @saved.has_been_damaged()) { save() }
}

// These come before the page's own handlers. A screen reader may send a click with no press.
task take_over_when_used {
  window.on_pointerdown(_ => take_over(), capture: true)
  window.on_keydown(_ => take_over(), capture: true)
  window.on_click(_ => take_over(), capture: true)
  document.on_visibilitychange(_ => if Window.is_visible() { take_over() })
}

fn take_over() {
  catch_up()
  timekeeper.take_over()
}

task rescue_on_opening {
  if @saved.damaged_text() is some(text) { rescue(text) }
}

// A room that's open is better than a rescued one, unless a rescue would add to its shelf. It may
// still have missed a clearing, which it mustn't undo.
fn take_up_damaged(text: Str) {
  skeins = readable_skeins(text)
  if would_add(skeins, readable_cloths(text)) {
    if timekeeper.is_here { rescue(text) }
    return
  }

  @farm.clear_away(readable_cleared(text, skeins))

  // The slot won't save the same revision again. A window that follows goes back one, since a later
  // one would take back the running of the window that keeps time.
  save(step: if timekeeper.is_here { 1 } else { -1 })
}

fn would_add(skeins: [Skein], cloths: [Cloth]) -> Bool {
  skeins.any(
    skein => @farm.skein_of(skein.spinner) is none and not @farm.cleared.has(skein.spinner)
  ) or cloths.any(cloth => @farm.loom.could_keep(cloth))
}

// A window that opens on a damaged save rescues it as revision 1, maybe before this one has noticed
// the damage. Until that room has been played in, this one is still the better.
fn undo_needless_rescue() {
  (room, count) = (@saved.latest.farm else return, @saved.latest.rescued else return)
  is_anothers = @revision != 1 or not @notice.is_showing or @notice.skeins != count
  if @saved.latest.revision == 1 and is_anothers and not would_add(room.skeins, room.loom.cloths) {
    @farm.clear_away(room.cleared)
    @revision = max(@revision, 1)
    save()
  }
}

// The slot keeps the damaged text, under another key, as the new room is saved.
fn rescue(text: Str) {
  found = readable_skeins(text)
  cleared = Set.of(@farm.cleared + readable_cleared(text, found)).keys()
  skeins = @farm.skeins + found
  cloths = @farm.loom.cloths + readable_cloths(text)
  if not skeins.is_empty() or not cloths.is_empty() {
    @farm = Farm.rescued(skeins, cloths: cloths, cleared: cleared)
  }

  @notice = Notice { is_showing: true, skeins: @farm.skeins.size, cloths: @farm.loom.cloths.size }
  save()
}

pub fn dismiss_notice() {
  catch_up()
  @notice.is_showing = false
  save()
}

// Time passes for every frame, and is only saved now and then, and as the tab is hidden or left.
task save_as_time_passes {
  loop {
    await sleep(2s)
    catch_up_and_save()
  }
}

task save_on_leaving {
  loop {
    await Window.wait_for(["visibilitychange", "pagehide"])
    catch_up_and_save()
  }
}

// Even a room that's waiting has to catch up, since it may not have heard of damage to the save.
pub fn catch_up_and_save() {
  catch_up()
  if @has_run_unsaved and timekeeper.is_here { save() }
  @has_run_unsaved = false
}

pub fn explain(refusal: Refusal) { toasts.show(refusal.reason, duration: 3s) }
