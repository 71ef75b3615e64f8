// Why corners stay where they are.
part of corner

// Taking up corners that were found neither moves nor hides any, and nor does it make new ones.
pub proof fn taking_corners_moves_none(twigs: [Twig], before: [Point], after: [Point]) {
  require every at in before { after.has(at) }
  require every at in after { is_corner(at, twigs, before) }
  claim every at: Point { is_corner(at, twigs, after) == is_corner(at, twigs, before) }

  crossings = best_crossings_first(twigs)
  stays_between(before, after, crossings, crossings.size)
}

// With a head start from the final answer, the search stays ahead, and never gets past that answer.
proof fn stays_between(before: [Point], after: [Point], crossings: [Point], done: Int) {
  require 0 <= done <= crossings.size
  require every at in before { after.has(at) }
  require every at in after { spread_out(before, crossings, 72).has(at) }
  claim every at in spread_out(before, crossings[..done], 72) {
    spread_out(after, crossings[..done], 72).has(at)
  }

  claim every at in spread_out(after, crossings[..done], 72) {
    spread_out(before, crossings, 72).has(at)
  }

  if done == 0 { return }
  stays_between(before, after, crossings, done - 1)
  only_grows(before, crossings, done, 72)
  all = spread_out(before, crossings, 72)
  behind = spread_out(before, crossings[..done - 1], 72)
  ahead = spread_out(after, crossings[..done - 1], 72)
  next = crossings[done - 1]
  takes_next(before, crossings, done - 1, 72)
  takes_next(after, crossings, done - 1, 72)
  if is_apart(next, behind, 72) {
    prove all[behind.size] == next
    prove every i, other in all { i == behind.size or squared_gap(other, next) >= 72 * 72 } by {
      if i > behind.size {
        prove is_apart(other, all[..i], 72)
        prove squared_gap(next, other) >= 72 * 72
      }
    }

    prove ahead.has(next) or is_apart(next, ahead, 72)
  } else {
    prove not is_apart(next, ahead, 72)
  }
}

proof fn takes_next(kept: [Point], candidates: [Point], done: Int, spacing: Int) {
  require 0 <= done < candidates.size

  spec earlier = spread_out(kept, candidates[..done], spacing)
  claim spread_out(kept, candidates[..done + 1], spacing)
    == if is_apart(candidates[done], earlier, spacing) {
      earlier + [candidates[done]]
    } else {
      earlier
    }
}

proof fn only_grows(kept: [Point], candidates: [Point], done: Int, spacing: Int) {
  require 0 <= done <= candidates.size
  claim spread_out(kept, candidates[..done], spacing)
    .is_prefix_of(spread_out(kept, candidates, spacing))

  if done < candidates.size {
    only_grows(kept, candidates[..candidates.size - 1], done, spacing)
  }
}
