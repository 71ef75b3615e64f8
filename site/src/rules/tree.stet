// The mulberry tree. Each of its stalks has a leaf, or is growing one back.
import json { Json }
import ./ticks { ticks_per_second }

pub const stalk_count = 24
pub const regrowth_ticks = 70 * ticks_per_second

pub type Stalk = Int where 0 <= it < stalk_count

// The ticks until a stalk has a leaf again. It's 0 while the leaf is there.
type Wait = Int where 0 <= it <= regrowth_ticks

pub type Tree { pub readonly waits: List<Wait>, pub readonly picked: Int }
  claim @waits.size == stalk_count

pub Tree is Json

pub fn Tree.new(picked: Int = 0) -> Tree {
  claim result.picked == picked

  Tree { waits: List.filled(stalk_count, 0), picked }
}

pub fn Tree.has_leaf(self, stalk: Stalk) -> Bool { @waits[stalk] == 0 }

pub fn Tree.leaf_count(self) -> Int { @waits.count(wait => wait == 0) }

// How far a stalk's leaf has grown, from 0 to 1.
pub fn Tree.growth(self, stalk: Stalk) -> F64 { 1.0 - F64(@waits[stalk]) / F64(regrowth_ticks) }

pub fn Tree.first_leaf(self) -> Stalk? {
  claim if result is some(stalk) { @has_leaf(stalk) } else { @leaf_count() == 0 }

  Stalk.of(try @waits.find(0))
}

// Returns false if the stalk is bare.
pub fn Tree.pick(edit self, stalk: Stalk) -> Bool {
  claim result == old @has_leaf(stalk)
  claim if not result { identical(self, old self) }
  claim if result {
    @waits[stalk] == regrowth_ticks and @picked == old @picked + 1
  }

  claim if result { @leaf_count() == old @leaf_count() - 1 }
  claim every other in 0..stalk_count { other == stalk or @waits[other] == old @waits[other] }

  if not @has_leaf(stalk) { return false }
  @waits[stalk] = regrowth_ticks
  @picked += 1
  true
}

// One tick passes. No leaf comes back early, and none drops by itself.
pub fn Tree.grow(edit self) {
  claim every stalk in 0..stalk_count { @waits[stalk] == max(old @waits[stalk] - 1, 0) }
  claim @picked == old @picked

  @waits = @waits.map(wait => max(wait - 1, 0))
}
