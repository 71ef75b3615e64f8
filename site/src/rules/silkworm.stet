// One silkworm's life, from its egg to the egg that it lays.
import json { Json }
import ./cocoon { Cocoon, has_one_more_eight, is_same_silk }
import ./corner { Corner, choose_corner, is_nearest_with_enough_anchors }
import ./family { Name }
import ./point { Point }
import ./thread { Dye }
import ./ticks { ticks_per_second }
import ./tray

pub const final_molt = 4
pub const lifetime_leaves = 15
pub const eights_per_leaf = 14
pub const lifetime_eights = lifetime_leaves * eights_per_leaf

pub const molt_ticks = 4 * ticks_per_second
pub const pupa_ticks = 4 * ticks_per_second
pub const wing_drying_ticks = 3 * ticks_per_second
const patience_ticks = 25 * ticks_per_second

const crawling_stride = 3
const climbing_stride = 4
const flying_stride = 9

pub type Molts = Int where 0 <= it <= final_molt

// It eats one leaf before its first molt, two more before its second, and so on up to five.
pub table leaves_to_outgrow(molts: Molts) -> Int {
  0    => 1
  1    => 3
  2    => 6
  3    => 10
  else => lifetime_leaves
}

pub type Stage = egg | eating | molting | seeking | climbing | spinning | pupa | moth

// A meal is lean if the silkworm had gone hungry waiting for it.
pub data Meal { dye: Dye, is_lean: Bool }

pub type Silkworm {
  pub readonly name: Name,
  pub readonly at: Point,
  pub readonly stage: Stage = :egg,
  // The ticks spent so far in this stage, or while it's eating, on this leaf or in waiting for one.
  pub readonly timer: Size = 0,
  pub readonly molts: Molts = 0,
  // Every leaf that it's been served, in order. The first `eaten` of them are gone.
  pub readonly meals: List<Meal> = [],
  pub readonly eaten: Size = 0,
  pub readonly cocoon: Cocoon? = none,
}
  claim @eaten <= @meals.size <= lifetime_leaves
  claim @stage != :egg or @meals.is_empty()
  claim @stage != :molting or @molts < final_molt
  // It molts after its first, third, sixth and tenth leaves, before it eats any more.
  claim @molts + Int(@stage == :molting) == molting_leaves.count(leaf => leaf <= @eaten)
  claim @stage != :molting or molting_leaves.has(@eaten)
  claim @stage != :eating or @eaten < lifetime_leaves
  claim (@cocoon is not none) == (@stage is :climbing | :spinning | :pupa | :moth)
  // It looks for a corner, and spins, only after its final molt and its last leaf.
  claim if @stage == :seeking or @cocoon is not none {
    @molts == final_molt and @eaten == lifetime_leaves
  }
  // Its silk has the colors of its meals, in order, and is all there before the moth leaves.
  claim if @cocoon is some(cocoon) {
    cocoon.spinner == @name
      and cocoon.unwound == 0
      and cocoon.eights.size <= lifetime_eights
      and (cocoon.eights.size == lifetime_eights) == (@stage is :pupa | :moth)
      and records(cocoon, @meals)
  }

pub Silkworm is Json

// Only the claims use this, so that one slip can't change both them and `leaves_to_outgrow`.
const molting_leaves = [1, 3, 6, 10]

fn records(cocoon: Cocoon, meals: [Meal]) -> Bool {
  for i, eight in cocoon.eights {
    if meals.get(i / eights_per_leaf)?.dye != eight.dye { return false }
  }

  true
}

pub fn Silkworm.new(name: Name) -> Silkworm { Silkworm { name, at: tray.home(name.family) } }

pub fn Silkworm.hatch(edit self) {
  claim has_hatched(old self, self)

  if @stage == :egg { (@stage, @timer) = (:eating, 0) }
}

// An egg has begun to eat, and anyone else is just as they were.
pub spec fn has_hatched(before: Silkworm, after: Silkworm) -> Bool {
  if before.stage != :egg { return identical(after, before) }
  after.stage == :eating
    and after.timer == 0
    and identical(before, Silkworm { ..after, stage: :egg, timer: before.timer })
}

pub fn Silkworm.wants_leaf(self) -> Bool {
  claim result == (@stage is :eating | :molting and @meals.size < 15)

  @stage != :egg and @meals.size < lifetime_leaves
}

pub fn Silkworm.leaves_waiting(self) -> Int { @meals.size - @eaten }

pub fn Silkworm.is_hungry(self) -> Bool {
  @stage == :eating and @leaves_waiting() == 0 and @timer >= patience_ticks
}

pub fn Silkworm.serve(edit self, dye: Dye) {
  proved require @wants_leaf()
  claim @meals == old @meals + [Meal { dye, is_lean: old @is_hungry() }]
  claim was_served(old self, self, dye)

  meal = Meal { dye, is_lean: @is_hungry() }
  if @stage == :eating and @leaves_waiting() == 0 { @timer = 0 }
  @meals.push(meal)
}

// It has one more meal, which is lean if it had waited 25 seconds with nothing to eat. That ends
// its wait, and changes nothing else.
pub spec fn was_served(before: Silkworm, after: Silkworm, dye: Dye) -> Bool {
  was_waiting = before.stage == :eating and before.eaten == before.meals.size
  after.meals == before.meals + [Meal { dye, is_lean: was_waiting and before.timer >= 250 }]
    and after.timer == (if was_waiting { 0 } else { before.timer })
    and identical(before, Silkworm { ..after, meals: before.meals, timer: before.timer })
}

// A bigger silkworm gets through a leaf sooner.
fn Silkworm.ticks_per_leaf(self) -> Int { (14 - 2 * @molts) * ticks_per_second / 2 }

// How much of its next leaf has gone, from 0 to 1.
pub fn Silkworm.nibbled(self) -> F64 {
  if @stage != :eating or @leaves_waiting() == 0 { return 0.0 }
  F64(@timer) / F64(@ticks_per_leaf())
}

// Two cocoons' silk has met in this corner.
pub fn Silkworm.tangle_at(edit self, corner: Point) {
  claim is_same_but_for_tangle(old self, self)

  if edit @cocoon is some(cocoon) and cocoon.corner.at == corner { cocoon.tangle() }
}

pub spec fn is_same_but_for_tangle(before: Silkworm, after: Silkworm) -> Bool {
  was = before.cocoon else return after == before
  after.cocoon is some(now)
    and is_same_silk(was, now)
    and (after.name, after.at, after.stage, after.timer)
      == (before.name, before.at, before.stage, before.timer)
    and (after.molts, after.meals, after.eaten) == (before.molts, before.meals, before.eaten)
}

// One tick passes. If the moth lays its egg, this returns the cocoon that it left behind, and the
// silkworm becomes that egg.
pub fn Silkworm.tick(edit self, corners: [Corner]) -> Cocoon? {
  claim is_a_tick_later(old self, self)

  // It takes a corner as soon as there is one, and that's the nearest with enough anchors.
  claim if old @stage == :seeking {
    (@cocoon is none) == (every corner in corners { not corner.has_enough_anchors() })
  }

  claim if old @cocoon is none and @cocoon is some(cocoon) {
    old @stage == :seeking and is_nearest_with_enough_anchors(cocoon.corner, corners, old @at)
  }

  // The moth leaves the whole strand as it was, and its egg is of the same family.
  claim (result is not none) == (old @cocoon is not none and @cocoon is none)
  claim if result is some(left) {
    left == old @cocoon and left.eights.size == lifetime_eights and records(left, old @meals)
  }

  claim @name.family == old @name.family
  claim @name == if result is none { old @name } else { old @name.child() }
  claim @meals == if result is none { old @meals } else { [] }

  match @stage {
    :egg => @timer += 1
    :eating => @eat()
    :molting => @molt()
    :seeking => @seek(corners)
    :climbing => @climb()
    :spinning => @spin()
    :pupa => if @timer < pupa_ticks { @timer += 1 } else { (@stage, @timer) = (:moth, 0) }
    :moth => return @fly_home()
  }

  none
}

// What a tick may do to a silkworm. Which corner it takes depends on the rest of the room.
pub spec fn is_a_tick_later(before: Silkworm, after: Silkworm) -> Bool {
  if before.cocoon is not none and after.cocoon is none {
    return before.stage == :moth
      and after.stage == :egg
      and after.name.family == before.name.family
      and after.name.generation == before.name.generation + 1
  }

  after.name == before.name
    and after.meals == before.meals
    and before.eaten <= after.eaten <= before.eaten + 1
    and (after.stage == :egg) == (before.stage == :egg)
    and sleeps_through_molts(before, after)
    and counts_its_wait(before, after)
    and spins_its_meals(before, after)
    and spins_in_its_corner(before, after)
}

// Its wait for a leaf starts as a leaf or a molt ends, and goes up by one for each tick after that.
spec fn counts_its_wait(before: Silkworm, after: Silkworm) -> Bool {
  if before.stage == :eating and before.eaten == before.meals.size {
    after.stage == :eating and after.timer == before.timer + 1
  } else {
    after.stage != :eating or after.eaten < after.meals.size or after.timer == 0
  }
}

// It starts to spin only once it has climbed to its corner, and stays there until it has finished.
spec fn spins_in_its_corner(before: Silkworm, after: Silkworm) -> Bool {
  if before.stage == :spinning { return after.at == before.at }
  after.stage != :spinning or after.cocoon?.corner.at == after.at
}

// A molt is 40 ticks of sleep from its start to its end, and only then is it counted.
spec fn sleeps_through_molts(before: Silkworm, after: Silkworm) -> Bool {
  if before.stage != :molting {
    after.molts == before.molts and (after.stage != :molting or after.timer == 0)
  } else if before.timer + 1 < 40 {
    (after.stage, after.molts, after.at) == (before.stage, before.molts, before.at)
      and after.timer == before.timer + 1
  } else {
    after.stage == :eating and after.molts == before.molts + 1 and after.eaten == before.eaten
  }
}

// It starts with no thread, and stays with its corner. Each tick of spinning lays one eight, with
// fourteen to a meal, and thread that has been spun never changes.
spec fn spins_its_meals(before: Silkworm, after: Silkworm) -> Bool {
  now = after.cocoon else return true
  was = before.cocoon else return before.stage == :seeking and now.eights.is_empty()
  if now.corner != was.corner { return false }
  if before.stage != :spinning { return now.eights == was.eights }
  before.meals.get(was.eights.size / 14) is some(meal)
    and has_one_more_eight(was, now, meal.dye, meal.is_lean)
}

fn Silkworm.eat(edit self) {
  proved require @stage == :eating

  leaf = tray.leaf_place(@name.family, @eaten)
  if @leaves_waiting() == 0 {
    @timer += 1
  } else if @at != leaf {
    @at = @at.step_toward(leaf, crawling_stride)
  } else if @timer < @ticks_per_leaf() {
    @timer += 1
  } else {
    @timer = 0
    @eaten += 1
    if @eaten >= leaves_to_outgrow(@molts) {
      @stage = if @molts < final_molt { :molting } else { :seeking }
    }
  }
}

fn Silkworm.molt(edit self) {
  proved require @stage == :molting

  @timer += 1
  if @timer >= molt_ticks {
    @molts += 1
    (@stage, @timer) = (:eating, 0)
  }
}

fn Silkworm.seek(edit self, corners: [Corner]) {
  proved require @stage == :seeking

  @cocoon = Cocoon(@name, choose_corner(corners, @at) else return)
  @stage = :climbing
}

fn Silkworm.climb(edit self) {
  proved require @stage == :climbing

  corner = @cocoon?.corner.at else panic("a climbing caterpillar has a corner")
  if @at == corner { @stage = :spinning } else { @at = @at.step_toward(corner, climbing_stride) }
}

fn Silkworm.spin(edit self) {
  proved require @stage == :spinning

  edit cocoon = @cocoon else panic("a spinning caterpillar has a cocoon")
  meal = @meals[cocoon.eights.size / eights_per_leaf]
  cocoon.spin(meal.dye, meal.is_lean)
  if cocoon.eights.size == lifetime_eights { (@stage, @timer) = (:pupa, 0) }
}

fn Silkworm.fly_home(edit self) -> Cocoon? {
  proved require @stage == :moth

  home = tray.home(@name.family)
  @timer += 1
  if @timer > wing_drying_ticks { @at = @at.step_toward(home, flying_stride) }
  if @at != home { return none }
  parent = replace(edit self, Silkworm(@name.child()))
  parent.cocoon
}
