// What's true partway through a tick, when only some of the silkworms have had their turn.
part of farm

spec fn Farm.has_had_turns(self, start: Farm, turns: Int) -> Bool {
  keeps_silk(start.cocoons, @cocoons)
    and (every i in start.cocoons.size..@cocoons.size {
      was_spun_by_one_of(start.worms, @cocoons[i])
    })
    and every i, worm in start.worms {
      if i < turns {
        is_a_tick_later(worm, @worms[i]) and is_left_if_gone(worm, @worms[i], @cocoons)
      } else {
        is_same_but_for_tangle(worm, @worms[i])
      }
    }
}

spec fn Farm.has_chosen_rightly(self, start: Farm, taken: [Corner?]) -> Bool {
  taken.size <= @worms.size and every i, corner in taken {
    worm = start.worms[i]
    corner == corner_taken(worm, @worms[i])
      and (worm.stage != :seeking or start.choices(taken[..i]).is_right_choice(corner, worm.at))
  }
}

// Since the start, these corners have been taken, and there's been no other change to any corner.
spec fn Farm.has_only_filled(self, start: Farm, taken: [Corner?]) -> Bool {
  @frame.twigs == start.frame.twigs and every at: Point {
    cocoons_at(at, @cocoons, @worms)
        == cocoons_at(at, start.cocoons, start.worms) + taken.count(corner => corner?.at == at)
      and is_corner(at, @frame.twigs, @in_use()) == is_corner(at, start.frame.twigs, start.in_use())
  }
}

// So a silkworm that looks at the corners afresh sees just what was left for it.
proof fn choices_are_current(
  start: Farm,
  now: Farm,
  taken: [Corner?],
  choice: Corner?,
  from: Point,
) {
  require now.has_only_filled(start, taken)
  claim now.choices([]).is_right_choice(choice, from)
    == start.choices(taken).is_right_choice(choice, from)

  prove every at: Point {
    now.choices([]).has_room(at) == start.choices(taken).has_room(at)
  }
}

proof fn fills_further(start: Farm, before: Farm, after: Farm, taken: [Corner?], choice: Corner?) {
  require before.has_only_filled(start, taken) and after.frame == before.frame
  require if choice is some(corner) { is_corner(corner.at, before.frame.twigs, before.in_use()) }
  require every at: Point {
    cocoons_at(at, after.cocoons, after.worms)
      == cocoons_at(at, before.cocoons, before.worms) + Int(choice?.at == at)
  }

  claim after.has_only_filled(start, taken + [choice])

  prove every at: Point {
    after.in_use().has(at) == (before.in_use().has(at) or choice?.at == at)
  } by {
    prove after.in_use().count(place => place == at)
      == before.in_use().count(place => place == at) + Int(choice?.at == at)
  }

  taking_corners_moves_none(before.frame.twigs, before.in_use(), after.in_use())
}

spec fn Farm.has_all_silk_of(self, before: Farm) -> Bool {
  every at: Point {
    silk_at(at, before.cocoons, before.worms) <= silk_at(at, @cocoons, @worms)
  }
}

// Silk is only added, so it has met since the start just if it met in this turn or an earlier one.
proof fn shapes_carry_over(start: Farm, before: Farm, after: Farm, turn: Int) {
  require 0 <= turn < start.worms.size and before.has_had_turns(start, turn)
  require before.has_shapes_after(start) and before.has_all_silk_of(start)
  require after.has_shapes_after(before) and after.has_all_silk_of(before)
  require keeps_silk(before.cocoons, after.cocoons)
  require every i in before.cocoons.size..after.cocoons.size {
    was_spun_by_one_of(before.worms, after.cocoons[i])
  }

  require is_a_tick_later(before.worms[turn], after.worms[turn])
  require every i, worm in before.worms {
    i == turn or is_same_but_for_tangle(worm, after.worms[i])
  }

  claim after.has_shapes_after(start) and after.has_all_silk_of(start)
}

// A corner holds two at most, so while one of them has no silk, no silk has met there.
proof fn has_no_double_yet(farm: Farm, index: Int, at: Point) {
  require farm.worms.get(index)?.cocoon is some(cocoon)
    and cocoon.corner.at == at
    and cocoon.eights.size == 0
  claim silk_at(at, farm.cocoons, farm.worms) < 2
}

// A latecomer found six anchors and any other cocoon three, and they're all still there.
proof fn has_anchors_for_all(farm: Farm, at: Point) {
  require farm.is_anchored()
  claim anchors_at(farm.frame.twigs, at).size >= 3 * cocoons_at(at, farm.cocoons, farm.worms)

  prove is_shared_fairly(at, farm.cocoons, farm.worms)
  prove if cocoons_at(at, farm.cocoons, farm.worms) > 0 {
    anchors_at(farm.frame.twigs, at).size >= 3
  }

  prove if cocoons_at(at, farm.cocoons, farm.worms) > 1 {
    anchors_at(farm.frame.twigs, at).size >= 6
  }
}

// The warp goes on from what was taken before, and the weft from the warp.
proof fn takes_only_whats_left(farm: Farm, piece: Piece, warp: [Skein], weft: [Skein]) {
  spec earlier = farm.loom.taken()
  spec cuts = piece.warp + piece.weft

  require every skein in warp { farm.skeins.has(skein) }
  require every skein in weft { farm.skeins.has(skein) }
  require is_taken_in_order(piece.warp, warp, piece.kind.meters(), earlier)
  require is_taken_in_order(piece.weft, weft, piece.kind.meters(), earlier + piece.warp)

  claim are_all_apart(earlier + cuts) and are_all_apart(cuts)
  claim if leave_no_gap(earlier) { leave_no_gap(earlier + cuts) }
  claim every cut in cuts {
    any skein in farm.skeins { cut.is_from(skein) }
  }

  goes_on_from_earlier(piece.warp, warp, piece.kind.meters(), earlier)
  goes_on_from_earlier(piece.weft, weft, piece.kind.meters(), earlier + piece.warp)
}

// Each family's egg comes just after the latest of its line that these skeins and cuts name.
spec fn are_next_eggs(eggs: [Name], skeins: [Skein], cuts: [Cut]) -> Bool {
  eggs.size == Family.all.size
    and (every skein in skeins {
      skein.spinner.generation < eggs[Int(skein.spinner.family)].generation
    })
    and (every cut in cuts {
      cut.skein.generation < eggs[Int(cut.skein.family)].generation
    })
    and every i, egg in eggs {
      Int(egg.family) == i
        and (egg.generation == 1
          or (any skein in skeins { is_parent(skein.spinner, egg) })
          or any cut in cuts { is_parent(cut.skein, egg) })
    }
}
