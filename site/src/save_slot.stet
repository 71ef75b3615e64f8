// The save in the browser's storage, which every window shares.
import storage
import widgets/toasts
import ./rules/farm { Farm }
import ./save { Save, read_save }

const save_key = "silk-room"

// Stet's slot keeps a damaged text under the first of these as it saves over it. Under the second,
// it keeps the last text that had a field which it dropped.
const unread_key = "{save_key}.unread"
const replaced_key = "{save_key}.replaced"

pub helper save_slot(on.outside_change) {
  live slot = storage.slot(
    save_key,
    Save {},
    from_text: read_save,
    shows_notice: false,
    on.outside_change: on.outside_change(),
  )

  // It has no farm if nothing is saved, or if what's saved is damaged.
  pub live latest = @slot.value
  pub live has_failed = @slot.has_failed

  pub fn read_again() { @slot.read_again() }

  // After a failed save the slot no longer hears other windows. `change` then goes on failing if
  // one of them has saved, where `set` would erase its work.
  pub fn write(next: Save) { @slot.change(it => it = copy next) }

  // A window that has been open since before there was a loom drops it from each save, so this
  // takes it back from the last text that had one.
  pub fn farm() -> Farm? {
    saved = try @latest.farm
    replaced = Storage.get(:local, replaced_key) else return saved
    if Storage.get(:local, save_key)?.contains(`"loom"`) == true { return saved }
    earlier = read_save(replaced)?.farm else return saved
    saved.with_loom(earlier.loom) else saved
  }

  pub fn damaged_text() -> Text? {
    if @slot.is_unreadable { Storage.get(:local, save_key) } else { none }
  }

  pub fn has_been_damaged() -> Bool { Storage.get(:local, unread_key) is not none }

  // The warning that stays is on the shelf, which is usually out of sight.
  task warn_of_failed_save {
    run while @has_failed

    toasts.show("This tab has stopped saving the room.", kind: :warning)
  }
}
