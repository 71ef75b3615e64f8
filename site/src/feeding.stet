// Choosing a feed, and getting leaves from the tree to the tray.
import ./art/brush { Vector, place }
import ./art/leaf { FlyingLeaf }
import ./art/mulberry { leaf_center }
import ./frames { each_frame }
import ./keeper
import ./rules/family { Family }
import ./rules/thread { Dye }
import ./rules/tray { leaf_place }
import ./rules/tree { Stalk }

const flight_milliseconds = 550.0

pub var dye = Dye.rosehip

// These have been served already. Their flight is only for show.
pub var flying: List<FlyingLeaf> = []

pub fn choose_dye(chosen: Dye) { @dye = chosen }

// Hatches an egg, or gives a caterpillar any leaf that's ready.
pub fn tend(family: Family) {
  if keeper.farm.worm(family).stage == :egg { return keeper.attempt(it => it.hatch(family)) }
  stalk = keeper.farm.tree.first_leaf() else return keeper.explain(:bare_tree)
  feed(family, stalk, leaf_center(stalk))
}

pub fn feed_hungriest(stalk: Stalk) {
  family = keeper.farm.hungriest() else return keeper.explain(:nobody_to_feed)
  feed(family, stalk, leaf_center(stalk))
}

// If the tree runs out partway, it's the best fed who go without.
pub fn feed_everyone() {
  wanting = keeper.farm.hungriest_first()
  if wanting.is_empty() { return keeper.explain(:nobody_to_feed) }
  for family in wanting {
    stalk = keeper.farm.tree.first_leaf() else return keeper.explain(:bare_tree)
    feed(family, stalk, leaf_center(stalk))
  }
}

pub fn feed(family: Family, stalk: Stalk, from: Vector) {
  chosen = @dye
  served = keeper.farm.worm(family).meals.size
  keeper.attempt(it => it.feed(family, stalk, chosen))
  if keeper.farm.worm(family).meals.size > served {
    @flying.push(FlyingLeaf { family, dye: chosen, from, to: place(leaf_place(family, served)) })
  }
}

task fly {
  run while not @flying.is_empty()

  await each_frame(milliseconds => {
    for edit one in @flying { one.progress += milliseconds / flight_milliseconds }
    @flying.retain(one => one.progress < 1.0)
  })
}
