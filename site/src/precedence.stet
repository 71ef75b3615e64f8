// Whose room wins, when a window compares its own with the one in storage. This only decides, and
// keeper.stet does as it says.
import ./rules/cocoon { Skein }
import ./rules/damage { readable_cleared, readable_cloths, readable_skeins }
import ./rules/family { Name }
import ./rules/farm { Farm }
import ./rules/loom { Cloth }
import ./save { Notice, Save }

// The room that a window has open, and the revision that it last saved or took up.
pub data OpenRoom { farm: read Farm, revision: Int, notice: Notice, keeps_time: Bool }

pub type Verdict =
  | leave_both
  // The saved room takes the open one's place.
  | follow
  // The open room takes the saved one's place, less any skeins that were cleared there.
  | save_over(cleared: List<Name>, revision: Int)
  // A new room takes the place of both, with their skeins and cloths.
  | rescue(damaged_text: Text)

// Damage never beats an open room unless it has more on its shelf, and nor does a rescue that
// nobody has played in. Otherwise the later room wins. A window that follows has just what's saved,
// so it drops any running of its own.
pub fn OpenRoom.judge(self, save: Save, damaged_text: Text?) -> Verdict {
  if damaged_text is some(text) { return @judge_damage(text) }
  saved = save.farm else return :leave_both
  if save.is_unplayed_rescue()
      and not @has_made(save)
      and not @lacks(saved.skeins, saved.loom.cloths) {
    return :save_over(saved.cleared, max(@revision, save.revision) + 1)
  }

  if save.revision > @revision or not @keeps_time { :follow } else { :leave_both }
}

fn OpenRoom.judge_damage(self, text: Str) -> Verdict {
  skeins = readable_skeins(text)
  if @lacks(skeins, readable_cloths(text)) {
    return if @keeps_time { :rescue(text) } else { :leave_both }
  }

  // The slot won't save the same revision again, and a later one from a window that follows would
  // take back the running of the one that keeps time. So that window saves an earlier one.
  revision = if @keeps_time { @revision + 1 } else { @revision - 1 }
  :save_over(readable_cleared(text, skeins), revision)
}

// Storage has no lock, so a save that hasn't won may still have landed on something that was done
// here. That takes a rival: a window that kept time before and has yet to hear of the change, or
// one that's behind and has saved over damage.
pub fn OpenRoom.must_put_back(self, heard: Save, may_have_rival: Bool) -> Bool {
  @keeps_time and may_have_rival and heard.farm is some(other) and other != @farm
}

fn OpenRoom.has_made(self, rescue: Save) -> Bool {
  @revision == rescue.revision and @notice.is_showing and @notice.skeins == rescue.notice().skeins
}

// Whether any of these would add to its shelf.
fn OpenRoom.lacks(self, skeins: [Skein], cloths: [Cloth]) -> Bool {
  names = skeins.map(skein => skein.spinner)
  names.any(name => @farm.skein_of(name) is none and not @farm.cleared.has(name))
    or cloths.any(cloth => @farm.loom.could_keep(cloth))
}
