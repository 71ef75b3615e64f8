// Why corners and their anchors stay where they are.
part of corner

// Taking up corners that were found neither moves nor hides any, and nor does it make new ones.
pub proof fn taking_corners_moves_none(twigs: [Twig], before: [Point], after: [Point]) {
  require every at in before { after.has(at) }
  require every at in after { is_corner(at, twigs, before) }
  claim every at: Point { is_corner(at, twigs, after) == is_corner(at, twigs, before) }

  crossings = best_crossings_first(twigs)
  stays_between(before, after, crossings, crossings.size)
}

// With a head start from the final answer, the search stays ahead, and never gets past that answer.
proof fn stays_between(before: [Point], after: [Point], crossings: [Point], done: Int) {
  require 0 <= done <= crossings.size
  require every at in before { after.has(at) }
  require every at in after { spread_out(before, crossings, 72).has(at) }
  claim every at in spread_out(before, crossings[..done], 72) {
    spread_out(after, crossings[..done], 72).has(at)
  }

  claim every at in spread_out(after, crossings[..done], 72) {
    spread_out(before, crossings, 72).has(at)
  }

  if done == 0 { return }
  stays_between(before, after, crossings, done - 1)
  only_grows(before, crossings, done, 72)
  all = spread_out(before, crossings, 72)
  behind = spread_out(before, crossings[..done - 1], 72)
  next = crossings[done - 1]
  takes_next(before, crossings, done - 1, 72)
  takes_next(after, crossings, done - 1, 72)

  // If it's kept, it's apart from all the rest of the answer, so the head start can't block it.
  if is_apart(next, behind, 72) {
    prove every i, other in all { i == behind.size or squared_gap(other, next) >= 72 * 72 }
  }
}

proof fn takes_next(kept: [Point], candidates: [Point], done: Int, spacing: Int) {
  require 0 <= done < candidates.size

  spec earlier = spread_out(kept, candidates[..done], spacing)
  claim spread_out(kept, candidates[..done + 1], spacing)
    == if is_apart(candidates[done], earlier, spacing) {
      earlier + [candidates[done]]
    } else {
      earlier
    }
}

proof fn only_grows(kept: [Point], candidates: [Point], done: Int, spacing: Int) {
  require 0 <= done <= candidates.size
  claim spread_out(kept, candidates[..done], spacing)
    .is_prefix_of(spread_out(kept, candidates, spacing))

  if done < candidates.size {
    only_grows(kept, candidates[..candidates.size - 1], done, spacing)
  }
}

pub proof fn new_twigs_move_no_anchor(before: [Twig], after: [Twig]) {
  require before.is_prefix_of(after)
  claim every at: Point { anchors_at(before, at).is_prefix_of(anchors_at(after, at)) }

  if before.size < after.size { new_twigs_move_no_anchor(before, after[..after.size - 1]) }
}

// Until all of the corner's anchors have been found, the spare twigs have added nothing.
pub proof fn spare_twigs_move_no_anchor(corner: Corner, twigs: [Twig], stays: fn(Twig) -> Bool) {
  require every twig in twigs { stays(twig) or not corner.hangs_on(twig) }
  claim if corner.is_standing(twigs) { corner.is_standing(twigs.filter(stays)) }
  claim if anchors_at(twigs, corner.at).is_prefix_of(corner.anchors) {
    corner.is_standing(twigs)
      or anchors_at(twigs.filter(stays), corner.at) == anchors_at(twigs, corner.at)
  }

  last = twigs.last() else return
  earlier = twigs[..twigs.size - 1]
  spare_twigs_move_no_anchor(corner, earlier, stays)
  found = anchors_at(earlier, corner.at)
  all = anchors_at(twigs, corner.at)
  prove found.is_prefix_of(all)
  if stays(last) {
    new_twigs_move_no_anchor(earlier.filter(stays), twigs.filter(stays))
  } else {
    prove if found.size < all.size {
      ring_points(last, corner.at).has(all[found.size]) and not corner.anchors.has(all[found.size])
    }
  }
}
