// Silk that's taken from skeins. A skein itself never changes, so what's left of one is worked out
// from the cuts that have been made.
import json { Json }
import ./cocoon { Shape, Skein }
import ./family { Name }
import ./thread { Stretch, has_a_color_for_each_meter, length, meter_by_meter, part_of }

part proofs/cut

// Some meters of one skein, which count from 1. It has its own colors, so that a cloth can outlive
// a skein that's damaged. They aren't called `stripes`, or a rescue could take a cut for a skein.
pub type Cut {
  pub readonly skein: Name,
  pub readonly shape: Shape,
  pub readonly first: Int,
  pub readonly last: Int,
  pub readonly colors: List<Stretch>,
}
  claim 1 <= @first <= @last
  claim @colors.sum(stretch => stretch.meters) == @last - @first + 1

pub Cut is Json

pub fn Cut.meters(self) -> Int { @last - @first + 1 }

pub fn meters_in(cuts: [Cut]) -> Int { cuts.sum(cut => cut.meters()) }

pub spec fn Cut.has(self, skein: Name, meter: Int) -> Bool {
  @skein == skein and @first <= meter <= @last
}

pub fn Cut.is_apart_from(self, other: Cut) -> Bool {
  @skein != other.skein or @last < other.first or other.last < @first
}

pub spec fn are_all_apart(cuts: [Cut]) -> Bool {
  every i, cut in cuts {
    every j in 0..i { cut.is_apart_from(cuts[j]) }
  }
}

// Each begins just where those before it had left its skein.
pub spec fn leave_no_gap(cuts: [Cut]) -> Bool {
  every i, cut in cuts { cut.first == last_meter_taken(cuts[..i], cut.skein) + 1 }
}

// It has exactly the colors that this skein has at those meters.
pub spec fn Cut.is_from(self, skein: Skein) -> Bool {
  whole = meter_by_meter(skein.stripes)
  @skein == skein.spinner
    and @shape == skein.shape
    and @last <= whole.size
    and meter_by_meter(@colors) == whole[@first - 1..@last]
}

// A skein is used up to the last meter that any cut has of it.
pub spec fn last_meter_taken(cuts: [Cut], skein: Name) -> Int {
  claim result >= 0 and every cut in cuts { cut.skein != skein or cut.last <= result }
  claim result == 0 or any cut in cuts { cut.skein == skein and cut.last == result }

  cut = cuts.last() else return 0
  before = last_meter_taken(cuts[..cuts.size - 1], skein)
  if cut.skein == skein { max(before, cut.last) } else { before }
}

pub fn meters_used(cuts: [Cut], skein: Name) -> Int {
  claim result == last_meter_taken(cuts, skein)

  var used = 0
  for cut in cuts {
    if cut.skein == skein { used = max(used, cut.last) }
  }

  used
}

// Goes down a list of skeins until it has enough, or has all that the earlier cuts left of them.
pub fn take_silk(skeins: [Skein], needed: Size, earlier: [Cut]) -> List<Cut> {
  claim is_taken_in_order(result, skeins, needed, earlier)

  var cuts = List<Cut>()
  for at, skein in skeins {
    invariant is_taken_in_order(cuts, skeins[..at], needed, earlier)

    proof has_a_color_for_each_meter(skein.stripes)
    used = max(meters_used(earlier, skein.spinner), meters_used(cuts, skein.spinner))
    last = min(length(skein.stripes), used + needed - meters_in(cuts))
    if last <= used { continue }

    colors = part_of(skein.stripes, used, last)
    cut = Cut { skein: skein.spinner, shape: skein.shape, first: used + 1, last, colors }
    cuts.push(cut)
  }

  cuts
}

pub spec fn is_taken_in_order(cuts: [Cut], skeins: [Skein], needed: Int, earlier: [Cut]) -> Bool {
  taken = cuts.sum(cut => cut.last - cut.first + 1)
  (taken == needed or (taken < needed and are_used_up(skeins, earlier + cuts)))
    and every i, cut in cuts { is_next_cut(cut, skeins, earlier + cuts[..i]) }
}

// It's from the first skein in the list that has any left, from its first unused meter onward.
spec fn is_next_cut(cut: Cut, skeins: [Skein], earlier: [Cut]) -> Bool {
  cut.first == last_meter_taken(earlier, cut.skein) + 1
    and any i, skein in skeins { cut.is_from(skein) and are_used_up(skeins[..i], earlier) }
}

spec fn are_used_up(skeins: [Skein], cuts: [Cut]) -> Bool {
  every skein in skeins {
    last_meter_taken(cuts, skein.spinner) >= meter_by_meter(skein.stripes).size
  }
}
