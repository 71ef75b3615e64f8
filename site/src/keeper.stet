// The room that this window has open, which it keeps in step with the save.
import browser
import storage
import widgets/toasts
import ./precedence { OpenRoom }
import ./rules/damage { rescued_farm }
import ./rules/farm { Farm }
import ./rules/opening { opening_farm }
import ./rules/refusal { Refusal }
import ./rules/stock { stock_of }
import ./save { Notice, Save }
import ./save_slot { save_slot }
import ./timekeeper

live saved = save_slot(on.outside_change: hear_save())
live marks = storage.watch(timekeeper.mark_key, on.outside_change: catch_up())
pub live is_unsaved = @saved.has_failed

pub var farm = @saved.farm() else opening_farm()
pub var notice = @saved.latest.notice()
var revision = @saved.latest.revision
var has_run_unsaved = false

// The farm changes at every tick and these seldom do, so the stock isn't counted again each time.
live shelved = @farm.skeins
pub live loom = @farm.loom
live cuts = @loom.cuts()
pub live stock = stock_of(@shelved, @cuts)

// Every change that a person makes to the farm goes through here.
pub fn attempt(change: fn(edit Farm) fails Refusal) {
  catch_up()
  change(edit @farm) catch refusal { return explain(refusal) }
  save()
}

pub fn explain(refusal: Refusal) { toasts.show(refusal.reason, duration: 3s) }

pub fn dismiss_notice() {
  catch_up()
  @notice.is_showing = false
  save()
}

// Lets a frame's time pass, which may be less than a tick. It isn't saved at once.
pub fn run(ticks: Int) {
  for _ in 0..ticks { @farm.tick() }
  @has_run_unsaved = true
}

// Even a room that's waiting has to catch up, since it may not have heard of damage to the save.
pub fn catch_up_and_save() {
  catch_up()
  if @has_run_unsaved and timekeeper.is_here { save() }
  @has_run_unsaved = false
}

fn save() { save_as(@revision + 1) }

fn save_as(revision: Int) {
  @revision = revision
  @saved.write(Save(revision, @farm, @notice))
}

live open_room = OpenRoom {
  farm: @farm,
  revision: @revision,
  notice: @notice,
  keeps_time: timekeeper.is_here,
}

// Takes account of whatever has happened in storage, which the next save would otherwise erase.
fn catch_up() {
  timekeeper.give_way_if_replaced()
  @saved.read_again()
  match @open_room.judge(@saved.latest, @saved.damaged_text()) {
    :leave_both => {}
    :follow => {
      @farm = @saved.farm() else panic("only a save that has a farm is followed")
      @notice = @saved.latest.notice()
      @revision = @saved.latest.revision
    }
    :save_over(cleared, revision) => {
      @farm.clear_away(cleared)
      save_as(revision)
    }
    :rescue(text) => rescue(text)
  }
}

fn hear_save() {
  catch_up()
  may_have_rival = timekeeper.has_followed or @saved.has_been_damaged()
  if @open_room.must_put_back(@saved.latest, may_have_rival) { save() }
}

fn rescue(damaged_text: Str) {
  if rescued_farm(@farm, damaged_text) is some(fresh) { @farm = fresh }
  @notice = Notice { is_showing: true, skeins: @farm.skeins.size, cloths: @farm.loom.cloths.size }
  save()
}

// A page that has only just opened has no room of its own to prefer.
task rescue_on_opening {
  if @saved.damaged_text() is some(text) { rescue(text) }
}

// These come before the page's own handlers. A screen reader may send a click with no press.
task take_over_when_used {
  window.on_pointerdown(_ => take_over(), capture: true)
  window.on_keydown(_ => take_over(), capture: true)
  window.on_click(_ => take_over(), capture: true)
  document.on_visibilitychange(_ => if Window.is_visible() { take_over() })
}

fn take_over() {
  catch_up()
  timekeeper.take_over()
}

task save_as_time_passes {
  loop {
    await sleep(2s)
    catch_up_and_save()
  }
}

task save_on_leaving {
  loop {
    await Window.wait_for(["visibilitychange", "pagehide"])
    catch_up_and_save()
  }
}
