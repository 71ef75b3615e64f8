// The whole room: the tree, the tray, the frame, the shelf and the loom.
import json { Json }
import ./cocoon { Cocoon, Shape, Skein, is_same_silk, is_same_thread, is_unwound_further }
import ./corner {
  Corner, anchors_at, find_corners, is_corner, new_twigs_move_no_anchor, taking_corners_moves_none,
}
import ./cut {
  Cut, apart_cuts_share_no_meter, are_all_apart, goes_on_from_earlier, is_taken_in_order,
  last_meter_taken, leave_no_gap, used_meters_are_in_one_cut,
}
import ./family { Family, Name }
import ./frame { Frame, Kit, is_needed, keep_inside }
import ./loom { Cloth, Loom, Plan, first_of_each_clash, has_been_set_up, has_been_thrown }
import ./occupancy {
  Choices, cocoons_at, corner_taken, corners_taken, is_shared_fairly, places_in_use, silk_at,
}
import ./piece { Piece }
import ./point { Point }
import ./refusal { Refusal }
import ./silkworm {
  Silkworm, has_hatched, is_a_tick_later, is_same_but_for_tangle, lifetime_eights, lifetime_leaves,
  was_served,
}
import ./stock { is_used_up, stock_of, used_up }
import ./thread { Dye, has_a_color_for_each_meter, meter_by_meter }
import ./tree { Stalk, Tree, stalk_count }
import ./twig { Twig }

part proofs/farm

pub type Farm {
  pub readonly tree: Tree,
  // The living member of each family, in the families' order.
  pub readonly worms: List<Silkworm>,
  pub readonly frame: Frame,
  // These are the cocoons that the moths have left. Until then, a cocoon is with its silkworm.
  pub readonly cocoons: List<Cocoon>,
  pub readonly skeins: List<Skein>,
  // The skeins that were cleared away, so that a rescue can't bring one back from an older shelf.
  pub readonly cleared: List<Name> = [],
  pub readonly loom: Loom = Loom(),
}
  claim @worms.size == Family.all.size
  claim every i, worm in @worms { Int(worm.name.family) == i }
  // Every leaf that was ever served came off the tree, and every leaf that came off was served.
  claim @tree.picked == @worms.sum(worm => leaves_served_to_family(worm))
  // A cocoon that a moth has left has its whole strand, and some is still to be unwound.
  claim every cocoon in @cocoons { cocoon.unwound < cocoon.eights.size == lifetime_eights }
  // A name is enough to look silk up by. No two cocoons or skeins share one, and since theirs are
  // all of past generations, no living silkworm can come to share one with them.
  // allow(slow-guard): the frame has room for only a few dozen cocoons.
  claim every i, cocoon in @cocoons {
    has_passed(cocoon.spinner, @worms)
      and (every j in 0..i { @cocoons[j].spinner != cocoon.spinner })
      and (every skein in @skeins { skein.spinner != cocoon.spinner })
  }
  // allow(slow-guard): the browser's storage holds only a few thousand skeins.
  claim every i, skein in @skeins {
    has_passed(skein.spinner, @worms) and every j in 0..i { @skeins[j].spinner != skein.spinner }
  }
  // A cloth may outlive a damaged skein, so no silk that's still to come has a name that's in one.
  // allow(slow-guard): the frame has room for only a few dozen cocoons.
  claim every cut in @loom.taken() {
    has_passed(cut.skein, @worms) and every cocoon in @cocoons { cocoon.spinner != cut.skein }
  }
  // A skein that was cleared away isn't on the shelf, and no silk that's to come has its name.
  // allow(slow-guard): the browser's storage holds only a few thousand skeins.
  claim every name in @cleared {
    has_passed(name, @worms)
      and (every cocoon in @cocoons { cocoon.spinner != name })
      and (every skein in @skeins { skein.spinner != name })
  }
  // No corner is overfull. A save is tested against the first two of these, and the third follows.
  // allow(slow-guard): the frame has room for only a few dozen cocoons.
  claim every cocoon in @cocoons { is_shared_fairly(cocoon.corner.at, @cocoons, @worms) }
  // allow(slow-guard): there are five silkworms.
  claim every worm in @worms {
    if worm.cocoon is some(cocoon) { is_shared_fairly(cocoon.corner.at, @cocoons, @worms) }
  }
  claim every at: Point { is_shared_fairly(at, @cocoons, @worms) }
  // No cocoon ever loses an anchor. A save isn't tested for this, since it depends on the geometry.
  claim every pub method {
    if (old self).is_anchored() { @is_anchored() }
  }
  // No silk is ever lost. A cocoon stays or becomes a skein, which stays until it's cleared away.
  claim every pub method {
    every cocoon in old @cocoons { @has_thread_of(cocoon) }
  }
  claim every pub method except [clear_away] {
    (old @skeins).is_prefix_of(@skeins) and @cleared == old @cleared
  }
  // A finished cloth never changes, and only weaving changes the loom.
  claim every pub method { (old @loom.cloths).is_prefix_of(@loom.cloths) }
  claim every pub method except [set_up, throw_shuttle, unpick] { @loom == old @loom }
  // No meter goes missing or changes color. A save isn't tested for this, since a rescue may have
  // lost a cloth or a skein.
  claim every pub method {
    if (old self).accounts_for_silk() { @accounts_for_silk() }
  }
  // Nothing but time brings a leaf back, or brings it any nearer.
  claim every pub method except [tick] {
    every stalk, wait in old @tree.waits { wait == 0 or @tree.waits[stalk] == wait }
  }

pub Farm is Json

spec fn leaves_served_to_family(worm: Silkworm) -> Int {
  (worm.name.generation - 1) * lifetime_leaves + worm.meals.size
}

spec fn has_passed(name: Name, worms: [Silkworm]) -> Bool {
  worms.get(Int(name.family)) is some(worm) and name.generation < worm.name.generation
}

spec fn Farm.is_anchored(self) -> Bool {
  (every cocoon in @cocoons { cocoon.corner.is_standing(@frame.twigs) }) and every worm in @worms {
    if worm.cocoon is some(cocoon) { cocoon.corner.is_standing(@frame.twigs) }
  }
}

spec fn Farm.has_thread_of(self, cocoon: Cocoon) -> Bool {
  (any kept in @cocoons {
    kept.spinner == cocoon.spinner and kept.eights == cocoon.eights
  }) or any skein in @skeins { is_same_thread(skein, cocoon) }
}

spec fn Farm.accounts_for_silk(self) -> Bool {
  leave_no_gap(@loom.taken()) and every cut in @loom.taken() {
    (any skein in @skeins { cut.is_from(skein) })
      or (@cleared.has(cut.skein) and not @loom.has_silk_of(cut.skein))
  }
}

pub proof fn no_meter_is_woven_twice(farm: Farm, skein: Name, meter: Int) {
  claim farm.loom.taken().count(cut => cut.has(skein, meter)) <= 1

  apart_cuts_share_no_meter(farm.loom.taken(), skein, meter)
}

// A meter is either still in its skein, or in just one cut, which is on the loom or in a cloth.
pub proof fn every_meter_is_in_one_place(farm: Farm, skein: Name, meter: Int) {
  spec cuts = farm.loom.taken()

  require farm.accounts_for_silk() and meter >= 1

  claim Int(meter > last_meter_taken(cuts, skein)) + cuts.count(cut => cut.has(skein, meter)) == 1

  used_meters_are_in_one_cut(cuts, skein, meter)
}

// Clearing costs no silk. Every meter of a skein that it may take is in a finished cloth.
pub proof fn only_woven_silk_is_cleared(farm: Farm, skein: Skein, meter: Int) {
  require farm.accounts_for_silk() and is_used_up(skein, farm.loom)
  require 1 <= meter <= meter_by_meter(skein.stripes).size

  claim any cloth in farm.loom.cloths {
    any cut in cloth.piece.warp + cloth.piece.weft { cut.has(skein.spinner, meter) }
  }

  has_a_color_for_each_meter(skein.stripes)
  used_meters_are_in_one_cut(farm.loom.taken(), skein.spinner, meter)
  prove any cut in farm.loom.taken() { cut.has(skein.spinner, meter) }
  spec woven = farm.loom.cloths.flat_map(cloth => cloth.piece.warp + cloth.piece.weft)
  prove any cut in woven { cut.has(skein.spinner, meter) }
}

pub fn Farm.new() -> Farm {
  claim result.is_anchored() and result.accounts_for_silk()

  worms = Family.all.map(family => Silkworm(Name { family }))
  Farm { tree: Tree(), worms, frame: Frame(), cocoons: [], skeins: [] }
}

// A fresh start for the skeins and cloths of a damaged save.
pub fn Farm.rescued(found: [Skein], cloths: [Cloth] = [], cleared: [Name] = []) -> Farm {
  // The shelf has the first of each name that wasn't cleared away, unchanged and in order.
  claim result.skeins == first_of_each_name(found, cleared)
  claim every skein in found {
    cleared.has(skein.spinner) != any kept in result.skeins { kept.spinner == skein.spinner }
  }

  // A name is forgotten only if its family starts again from before it, and will use it afresh.
  claim every name: Name {
    result.cleared.has(name) == (cleared.has(name) and has_passed(name, result.worms))
  }

  claim result.loom.cloths == first_of_each_clash(cloths) and result.loom.work is none
  claim result.tree.leaf_count() == 24
    and result.frame.twigs.is_empty()
    and result.cocoons.is_empty()
  claim result.is_anchored()

  // Each egg is of the first generation or follows one that a skein or a cloth names, and Farm
  // claims that none of those is later.
  claim every worm in result.worms {
    worm.stage == :egg
      and (worm.name.generation == 1
        or (any skein in result.skeins { is_parent(skein.spinner, worm.name) })
        or any cut in result.loom.taken() { is_parent(cut.skein, worm.name) })
  }

  var skeins = List<Skein>(), names = Family.all.map(family => Name { family })
  for at, skein in found {
    invariant skeins == first_of_each_name(found[..at], cleared)
    invariant are_next_eggs(names, skeins, [])

    if cleared.has(skein.spinner) or skeins.any(kept => kept.spinner == skein.spinner) { continue }
    skeins.push(skein)
    follow(edit names, skein.spinner)
  }

  loom = Loom.rescued(cloths)
  cuts = loom.cuts()
  for at, cut in cuts {
    invariant are_next_eggs(names, skeins, cuts[..at])

    follow(edit names, cut.skein)
  }

  worms = names.map(name => Silkworm(name))
  picked = worms.sum(worm => (worm.name.generation - 1) * lifetime_leaves)
  past = cleared.filter(name => name.generation < names[Int(name.family)].generation)
  Farm {
    tree: Tree(picked: picked),
    worms,
    frame: Frame(),
    cocoons: [],
    skeins,
    cleared: past,
    loom,
  }
}

fn follow(edit eggs: List<Name>, spinner: Name) {
  edit egg = eggs[Int(spinner.family)]
  if egg.generation <= spinner.generation { egg = spinner.child() }
}

spec fn is_parent(parent: Name, child: Name) -> Bool {
  parent.family == child.family and parent.generation + 1 == child.generation
}

spec fn first_of_each_name(skeins: [Skein], cleared: [Name]) -> [Skein] {
  last = skeins.last() else return []
  earlier = skeins[..skeins.size - 1]
  is_repeat = any skein in earlier { skein.spinner == last.spinner }
  kept = first_of_each_name(earlier, cleared)
  if is_repeat or cleared.has(last.spinner) { kept } else { kept + [last] }
}

// This room with a loom that it had earlier, unless that names silk that it has yet to unwind.
pub fn Farm.with_loom(self, loom: Loom) -> Farm? {
  claim if result is some(farm) { identical(farm, Farm { ..self, loom }) }

  is_unwound = loom.cuts().all(cut => {
    cut.skein.generation < @worm(cut.skein.family).name.generation and @cocoon_of(cut.skein) is none
  })

  if is_unwound { Farm { ..self, loom } } else { none }
}

pub fn Farm.worm(self, family: Family) -> read Silkworm { @worms[Int(family)] }

pub fn Farm.hatch(edit self, family: Family) {
  claim identical(self, Farm { ..old self, worms: @worms })
  claim every i, worm in old @worms { i == Int(family) or identical(@worms[i], worm) }
  claim has_hatched(old @worm(family), @worm(family))

  @worms[Int(family)].hatch()
}

// Picks a leaf, dips it in a feed and sets it down for one silkworm.
pub fn Farm.feed(edit self, family: Family, stalk: Stalk, dye: Dye) {
  claim succeeds == (old @tree.has_leaf(stalk) and old @worm(family).wants_leaf())
  claim if fails { identical(self, old self) }
  claim if succeeds {
    not @tree.has_leaf(stalk) and @tree.leaf_count() == old @tree.leaf_count() - 1
  }

  claim if succeeds { @tree.waits == (old @tree.waits).with_item_at(stalk, 700) }
  claim if succeeds { was_served(old @worm(family), @worm(family), dye) }
  claim every i, worm in old @worms { i == Int(family) or identical(@worms[i], worm) }
  claim identical(self, Farm { ..old self, tree: @tree, worms: @worms })

  edit worm = @worms[Int(family)]
  if worm.stage == :egg { fail Refusal.still_an_egg }
  if not worm.wants_leaf() { fail Refusal.has_enough }
  if not @tree.pick(stalk) { fail Refusal.bare_stalk }
  worm.serve(dye)
}

// Those that still want a leaf, by how few they have waiting and then by how long they've waited.
pub fn Farm.hungriest_first(self) -> List<Family> {
  @worms
    .filter(worm => worm.wants_leaf())
    .sorted_by(worm => (worm.leaves_waiting(), -worm.timer))
    .map(worm => worm.name.family)
}

pub fn Farm.hungriest(self) -> Family? { @hungriest_first().first() }

// Every cocoon on the frame, finished or not.
pub fn Farm.hanging(self) -> List<Cocoon> { @cocoons + @worms.filter_map(worm => worm.cocoon) }

spec fn Farm.in_use(self) -> [Point] { places_in_use(@cocoons, @worms) }

spec fn Farm.choices(self, taken: [Corner?]) -> Choices {
  Choices { twigs: @frame.twigs, in_use: @in_use(), taken }
}

pub fn Farm.occupied_places(self) -> List<Point> {
  claim result == @in_use()

  @hanging().map(cocoon => cocoon.corner.at)
}

pub fn Farm.corners(self) -> List<Corner> {
  claim every cocoon in @hanging() {
    any corner in result { corner.at == cocoon.corner.at }
  }

  claim every corner in result {
    corner.cocoons == cocoons_at(corner.at, @cocoons, @worms) <= 2
  }

  claim if @is_anchored() {
    every corner in result { corner.anchors.size >= 3 * corner.cocoons }
  }

  // The corners that the page shows as free are just those that a caterpillar would choose from.
  claim every corner in result { corner.anchors == anchors_at(@frame.twigs, corner.at) }
  claim every at: Point {
    @choices([]).has_room(at)
      == any corner in result { corner.at == at and corner.has_enough_anchors() }
  }

  prove every at: Point {
    if @is_anchored() {
      anchors_at(@frame.twigs, at).size >= 3 * cocoons_at(at, @cocoons, @worms)
    }
  } by {
    has_anchors_for_all(self, at)
  }

  find_corners(@frame.twigs, @occupied_places())
}

pub fn Farm.add_twig(edit self, from: Point, to: Point) {
  claim identical(self, Farm { ..old self, frame: @frame })
  claim if fails { identical(self, old self) }
  claim if succeeds {
    @frame.twigs == old @frame.twigs + [Twig { from: keep_inside(from), to: keep_inside(to) }]
  }

  @frame.add(from, to)
}

pub fn Farm.add_kit(edit self, kit: Kit) {
  claim identical(self, Farm { ..old self, frame: @frame })
  claim if fails { identical(self, old self) }
  claim (old @frame.twigs).is_prefix_of(@frame.twigs)

  @frame.add_kit(kit)
  proof new_twigs_move_no_anchor(old @frame.twigs, @frame.twigs)
}

pub fn Farm.remove_twig(edit self, twig: Twig) {
  claim identical(self, Farm { ..old self, frame: @frame })
  claim if fails { identical(self, old self) }
  claim fails == is_needed(twig, old @hanging())
  claim if succeeds {
    @frame.twigs == (old @frame.twigs).filter(other => other != twig)
  }

  @frame.remove(twig, @hanging())
}

pub fn Farm.remove_spare_twigs(edit self) {
  claim identical(self, Farm { ..old self, frame: @frame })
  spec hanging = old @hanging()
  claim @frame.twigs == (old @frame.twigs).filter(twig => is_needed(twig, hanging))

  cocoons = @hanging()

  // Without this, the search takes several seconds to see that the two filters are one.
  proof filter_same(
    @frame.twigs,
    twig => is_needed(twig, cocoons),
    twig => is_needed(twig, hanging),
  )
  @frame.remove_spare(cocoons)
}

pub fn Farm.tick(edit self) {
  claim every stalk in 0..stalk_count { @tree.waits[stalk] == max(old @tree.waits[stalk] - 1, 0) }
  claim @frame == old @frame and @skeins == old @skeins
  claim every i, worm in old @worms { is_a_tick_later(worm, @worms[i]) }

  // They choose in the families' order, each from what those before it have left.
  claim every i, worm in old @worms {
    taken = corners_taken(old @worms, @worms)
    if worm.stage == :seeking {
      (old self).choices(taken[..i]).is_right_choice(taken[i], worm.at)
    }
  }

  // No silk is lost or changed, and the only new cocoons are those that moths have just left.
  claim keeps_silk(old @cocoons, @cocoons)
  claim every i, worm in old @worms { is_left_if_gone(worm, @worms[i], @cocoons) }
  claim every i in old @cocoons.size..@cocoons.size { was_spun_by_one_of(old @worms, @cocoons[i]) }

  // A cocoon becomes a double just when its silk comes to share a corner with another's.
  claim @has_shapes_after(old self)

  @tree.grow()
  spec start = self
  spec var chosen: [Corner?] = []
  for turn, family in Family.all {
    invariant chosen.size == turn and @has_had_turns(start, turn)
    invariant @has_chosen_rightly(start, chosen) and @has_only_filled(start, chosen)
    invariant @has_shapes_after(start) and @has_all_silk_of(start)

    spec before = self
    @tick_worm(family)
    spec choice = corner_taken(before.worms[turn], @worms[turn])
    proof choices_are_current(start, before, chosen, choice, before.worms[turn].at)
    proof fills_further(start, before, self, chosen, choice)
    proof shapes_carry_over(start, before, self, turn)
    spec chosen = chosen + [choice]
  }

  prove chosen == corners_taken(old @worms, @worms)
}

// Each silkworm sees the corners afresh, so two can't take the last anchors in the same tick.
fn Farm.tick_worm(edit self, family: Family) {
  claim identical(self, Farm { ..old self, worms: @worms, cocoons: @cocoons })
  claim is_a_tick_later(old @worm(family), @worm(family))
  claim every i, worm in old @worms { i == Int(family) or is_same_but_for_tangle(worm, @worms[i]) }
  claim keeps_silk(old @cocoons, @cocoons)
  claim if old @worm(family).stage == :seeking {
    (old self).choices([]).is_right_choice(@worm(family).cocoon?.corner, old @worm(family).at)
  }

  claim every at: Point {
    taken = corner_taken(old @worm(family), @worm(family))
    cocoons_at(at, @cocoons, @worms)
      == cocoons_at(at, old @cocoons, old @worms) + Int(taken?.at == at)
  }

  claim if old @worm(family).cocoon is some(spun) and @worm(family).cocoon is none {
    @cocoons == old @cocoons + [spun]
  } else {
    @cocoons.size == old @cocoons.size
  }

  claim @has_shapes_after(old self) and @has_all_silk_of(old self)

  had_no_silk = @worm(family).cocoon?.eights.size == 0
  corners = if @worm(family).stage == :seeking { @corners() } else { [] }
  if @worms[Int(family)].tick(corners) is some(left) { @cocoons.push(left) }
  if had_no_silk and @worm(family).cocoon is some(cocoon) and @count_silk_at(cocoon.corner.at) > 1 {
    proof has_no_double_yet(old self, Int(family), cocoon.corner.at)
    @tangle_at(copy cocoon.corner.at)
  }
}

fn Farm.count_silk_at(self, corner: Point) -> Int {
  claim result == silk_at(corner, @cocoons, @worms)

  @cocoons.count(cocoon => cocoon.is_silk_at(corner))
    + @worms.count(worm => worm.cocoon is some(cocoon) and cocoon.is_silk_at(corner))
}

fn Farm.tangle_at(edit self, corner: Point) {
  claim identical(self, Farm { ..old self, worms: @worms, cocoons: @cocoons })
  claim @cocoons.size == old @cocoons.size and keeps_silk(old @cocoons, @cocoons)
  claim every i, worm in old @worms { is_same_but_for_tangle(worm, @worms[i]) }
  claim every at: Point {
    cocoons_at(at, @cocoons, @worms) == cocoons_at(at, old @cocoons, old @worms)
      and silk_at(at, @cocoons, @worms) == silk_at(at, old @cocoons, old @worms)
  }

  claim every i, cocoon in old @cocoons { @cocoons[i].shape == shape_after_tangle(cocoon, corner) }
  claim every i, worm in old @worms {
    if worm.cocoon is some(cocoon) {
      @worms[i].cocoon?.shape == shape_after_tangle(cocoon, corner)
    }
  }

  for edit worm in @worms { worm.tangle_at(corner) }
  for edit cocoon in @cocoons {
    if cocoon.corner.at == corner { cocoon.tangle() }
  }
}

spec fn shape_after_tangle(cocoon: Cocoon, corner: Point) -> Shape {
  if cocoon.corner.at == corner { Shape.double } else { cocoon.shape }
}

spec fn Farm.has_shapes_after(self, before: Farm) -> Bool {
  (every i, cocoon in @cocoons {
    was = before.cocoons.get(i) else before.worms[Int(cocoon.spinner.family)].cocoon
    @has_right_shape(cocoon, before, was?.shape)
  })
    and every i, worm in @worms {
      if worm.cocoon is some(cocoon) {
        @has_right_shape(cocoon, before, before.worms[i].cocoon?.shape)
      }
    }
}

// Unless silk has met in its corner, a cocoon has the shape that it had, or if it's new, its
// corner's.
spec fn Farm.has_right_shape(self, cocoon: Cocoon, before: Farm, had: Shape?) -> Bool {
  at = cocoon.corner.at
  has_met = silk_at(at, before.cocoons, before.worms) < 2 <= silk_at(at, @cocoons, @worms)
  alone = if cocoon.corner.is_flat() { Shape.sheet } else { Shape.round }
  cocoon.shape == if has_met { Shape.double } else { had else alone }
}

// No cocoon has gone, and none has a different corner, strand or length on the reel.
spec fn keeps_silk(before: [Cocoon], after: [Cocoon]) -> Bool {
  before.size <= after.size and every i, cocoon in before { is_same_silk(cocoon, after[i]) }
}

// If the silkworm no longer has its cocoon, that's among these.
spec fn is_left_if_gone(before: Silkworm, after: Silkworm, cocoons: [Cocoon]) -> Bool {
  spun = before.cocoon else return true
  after.cocoon is not none or any left in cocoons { is_same_silk(spun, left) }
}

spec fn was_spun_by_one_of(worms: [Silkworm], cocoon: Cocoon) -> Bool {
  worms.get(Int(cocoon.spinner.family))?.cocoon is some(spun) and is_same_silk(spun, cocoon)
}

pub fn Farm.cocoon_of(self, spinner: Name) -> read Cocoon? {
  claim every cocoon in @cocoons { (cocoon.spinner == spinner) == (result == cocoon) }
  claim if result is some(cocoon) { @cocoons.has(cocoon) }

  @cocoons.first_where(cocoon => cocoon.spinner == spinner)
}

pub fn Farm.skein_of(self, spinner: Name) -> read Skein? {
  claim every skein in @skeins { (skein.spinner == spinner) == (result == skein) }
  claim if result is some(skein) { @skeins.has(skein) }

  @skeins.first_where(skein => skein.spinner == spinner)
}

// Draws some eights off a cocoon that its moth has left. With the last of them, the cocoon is gone
// and its skein is on the shelf.
pub fn Farm.unwind(edit self, spinner: Name, count: Size) {
  claim identical(self, Farm { ..old self, cocoons: @cocoons, skeins: @skeins })
  claim if old @cocoon_of(spinner) is none { identical(self, old self) }

  // Partway, its reel advances by just that count, and every other cocoon is as it was.
  claim every i, cocoon in old @cocoons {
    if cocoon.spinner == spinner and cocoon.unwound + count < cocoon.eights.size {
      @skeins == old @skeins
        and @cocoons == (old @cocoons).with_item_at(i, @cocoons[i])
        and is_unwound_further(cocoon, @cocoons[i], count)
    }
  }

  claim every i, cocoon in old @cocoons {
    if cocoon.spinner == spinner and cocoon.unwound + count >= cocoon.eights.size {
      @cocoons == (old @cocoons)[..i] + (old @cocoons)[i + 1..]
        and @skeins.size == old @skeins.size + 1
        and (old @skeins).is_prefix_of(@skeins)
        and is_same_thread(@skeins[@skeins.size - 1], cocoon)
    }
  }

  index = @cocoons.find_where(cocoon => cocoon.spinner == spinner) else return
  @cocoons[index].unwind(count)
  if @cocoons[index].is_unwound() { @skeins.push(@cocoons.remove(index).skein()) }
}

// A plan may name a skein that a rescue has lost since.
fn Farm.skeins_named(self, names: [Name]) -> List<Skein> {
  spec shelved = @skeins.map(skein => skein.spinner)
  claim result.map(skein => skein.spinner) == names.filter(name => shelved.has(name))
  claim every skein in result { @skeins.has(skein) }

  var found = List<Skein>()
  for at, name in names {
    invariant found.map(skein => skein.spinner) == names[..at].filter(it => shelved.has(it))
    invariant every skein in found { @skeins.has(skein) }

    if @skein_of(name) is some(skein) { found.push(skein) }
  }

  found
}

// The piece that a plan would make of the silk that's left.
pub fn Farm.preview(self, plan: Plan) -> Piece {
  claim result.kind == plan.kind and result.weave == plan.weave
  claim is_taken_in_order(result.warp, @skeins_named(plan.warp), plan.kind.meters(), @loom.taken())
  claim is_taken_in_order(
    result.weft,
    @skeins_named(plan.weft),
    plan.kind.meters(),
    @loom.taken() + result.warp,
  )

  Piece(plan.kind, plan.weave, @skeins_named(plan.warp), @skeins_named(plan.weft), @loom.cuts())
}

pub fn Farm.set_up(edit self, plan: Plan) {
  claim identical(self, Farm { ..old self, loom: @loom })
  claim succeeds == (old @loom.work is none and (old self).preview(plan).has_its_silk())
  claim if fails { identical(self, old self) }
  claim if succeeds { has_been_set_up(old @loom, @loom, (old self).preview(plan)) }

  if @loom.work is not none { fail Refusal.loom_in_use }
  piece = @preview(plan)
  if not piece.has_its_silk() { fail Refusal.short_of_silk }
  proof takes_only_whats_left(self, piece, @skeins_named(plan.warp), @skeins_named(plan.weft))
  @loom.set_up(piece)
}

pub fn Farm.throw_shuttle(edit self, count: Size) {
  claim identical(self, Farm { ..old self, loom: @loom })
  claim has_been_thrown(old @loom, @loom, count)

  @loom.throw_shuttle(count)
}

pub fn Farm.unpick(edit self) {
  claim identical(self, Farm { ..old self, loom: @loom })
  claim @loom.work is none and @loom.cloths == old @loom.cloths

  @loom.unpick()
}

fn Farm.used_up(self) -> List<Name> {
  claim every skein in @skeins { result.has(skein.spinner) == is_used_up(skein, @loom) }
  claim every name in result {
    any skein in @skeins { skein.spinner == name }
  }

  used_up(stock_of(@skeins, @loom.cuts()), @loom)
}

// Takes off the shelf those of these skeins that are used up.
pub fn Farm.clear_away(edit self, names: [Name]) {
  spec before = old self
  claim identical(self, Farm { ..old self, skeins: @skeins, cleared: @cleared })
  claim @skeins == before.skeins.filter(
    skein => not (names.has(skein.spinner) and is_used_up(skein, before.loom))
  )
  claim before.cleared.is_prefix_of(@cleared)
  claim every skein in before.skeins { @skeins.has(skein) or @cleared.has(skein.spinner) }

  asked = Set.of(names)
  going = @used_up().filter(name => asked.has(name))
  gone = Set.of(going)
  proof filter_same(
    @skeins,
    skein => not gone.has(skein.spinner),
    skein => not (names.has(skein.spinner) and is_used_up(skein, before.loom)),
  )
  @skeins.retain(skein => not gone.has(skein.spinner))
  @cleared.extend(going)
}
