// What counts as damage in a save that keeps its types' claims, and what can be rescued from any.
import format
import json { Json }
import ./cocoon { Cocoon, Skein }
import ./cut { Cut }
import ./family { Name }
import ./farm { Farm }
import ./loom { Cloth }
import ./point { Point }
import ./silkworm { Silkworm }
import ./thread { Stretch }

const room_width = 960
const room_height = 640

// Play comes nowhere near these, and no sum of all that a save can hold of them overflows.
const longest_thread = 1_000_000_000
const last_generation = 1_000_000_000
const last_cloth_number = 1_000_000_000

// This is for what goes up as time passes: a silkworm's timer, and a save's revision.
pub const largest_count = 1_000_000_000_000_000

// Everything is in the room, and no number is too large for the page to work with.
pub fn is_workable(farm: Farm) -> Bool {
  farm.worms.all(is_workable_worm)
    and farm.frame.twigs.all(twig => is_in_room(twig.from) and is_in_room(twig.to))
    and farm.hanging().all(is_workable_cocoon)
    and farm.skeins.all(is_workable_skein)
    and farm.loom.cloths.all(is_workable_cloth)
    and (farm.loom.work?.piece.cuts() else []).all(is_workable_cut)
}

// An old save has no loom, and an empty loom has no work. So if either name is spoiled the rest can
// still be read, and the only sign is a warp in the text that isn't in the room.
pub fn has_every_piece_in(farm: Farm, text: Str) -> Bool {
  warps = text.split_text(`"warp"`).list().size - 1
  warps <= farm.loom.cloths.size + Int(farm.loom.work is not none)
}

fn is_workable_worm(worm: Silkworm) -> Bool {
  is_in_room(worm.at) and worm.timer <= largest_count and worm.name.generation <= last_generation
}

fn is_workable_cocoon(cocoon: Cocoon) -> Bool {
  is_in_room(cocoon.corner.at)
    and cocoon.corner.anchors.all(is_in_room)
    and is_workable_thread(cocoon.eights)
}

// Its family's next egg has to be workable too.
fn is_workable_skein(skein: Skein) -> Bool {
  skein.spinner.generation < last_generation and is_workable_thread(skein.stripes)
}

fn is_workable_cloth(cloth: Cloth) -> Bool {
  cloth.number <= last_cloth_number and cloth.piece.cuts().all(is_workable_cut)
}

fn is_workable_cut(cut: Cut) -> Bool {
  cut.skein.generation < last_generation and cut.last <= longest_thread
}

// The limit is on the whole thread, since a cocoon's eights are joined into its skein's stripes.
fn is_workable_thread(thread: [Stretch]) -> Bool {
  thread.sum(stretch => i128(stretch.meters)) <= longest_thread
}

fn is_in_room(point: Point) -> Bool { 0 <= point.x <= room_width and 0 <= point.y <= room_height }

// A new room with the skeins and cloths of an open room and of a damaged save, if either has any.
pub fn rescued_farm(open: Farm, text: Str) -> Farm? {
  found = readable_skeins(text)
  (skeins, cloths) = (open.skeins + found, open.loom.cloths + readable_cloths(text))
  if skeins.is_empty() and cloths.is_empty() { return none }
  cleared = Set.of(open.cleared + readable_cleared(text, found)).keys()
  Farm.rescued(skeins, cloths: cloths, cleared: cleared)
}

// Each skein that can be read by itself, in order.
pub fn readable_skeins(text: Str) -> List<Skein> { readable<Skein>(text).filter(is_workable_skein) }

// Likewise each finished cloth. The piece on the loom has no number, so it isn't read as one.
pub fn readable_cloths(text: Str) -> List<Cloth> { readable<Cloth>(text).filter(is_workable_cloth) }

// The part of a room that names its cleared skeins, left unread so that one can't spoil the rest.
data Cleared { cleared: List<json.RawJson> }
Cleared is Json
data ClearedName { name: format.Flat<Name> }
ClearedName is Json

// Each name of a cleared skein that can be read. If the text has that skein too, it's the name
// that's damaged.
pub fn readable_cleared(text: Str, skeins: [Skein]) -> List<Name> {
  // An old save has no such part, and searching all of a large one for it is slow.
  if not text.contains(`"cleared"`) { return [] }

  shelved = Set.of(skeins.map(skein => skein.spinner))
  readable<Cleared>(text)
    .flat_map(room => room.cleared.filter_map(raw => json.try_decode<ClearedName>(raw.text())))
    .map(it => it.name.value)
    .filter(name => not shelved.has(name))
}

// There are none unless the text is JSON.
fn readable<T: Json + Owned>(text: Str) -> List<T> {
  options = json.Options { allow_duplicates: true, keep_deeper_raw: true }
  save = json.parse_with(text, options) catch _ { return [] }
  found_under<T>(save.root())
}

// This looks everywhere, since the damage may be to a name on the way to the shelf.
fn found_under<T: Json + Owned>(node: json.Node) -> List<T> {
  match node.value() {
    :list(items) => items.list().flat_map(item => found_under<T>(item))
    :object(members) => {
      found = node.decode<T>() catch _ {
        return members.list().flat_map(member => found_under<T>(member.value))
      }

      [found]
    }
    else => []
  }
}
