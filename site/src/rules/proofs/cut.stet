// Why silk that's taken in order is never taken twice, and leaves no gap.
part of cut

proof fn is_last_of_either(first: [Cut], second: [Cut], skein: Name) {
  claim last_meter_taken(first + second, skein)
    == max(last_meter_taken(first, skein), last_meter_taken(second, skein))
}

proof fn longer_list_keeps_next(cut: Cut, skeins: [Skein], skein: Skein, earlier: [Cut]) {
  require is_next_cut(cut, skeins, earlier)
  claim is_next_cut(cut, skeins + [skein], earlier)

  prove every i, _ in skeins {
    (skeins + [skein])[..i] == skeins[..i] and (skeins + [skein])[i] == skeins[i]
  }
}

proof fn passing_over_keeps_order(
  cuts: [Cut],
  skeins: [Skein],
  skein: Skein,
  needed: Int,
  earlier: [Cut],
) {
  require is_taken_in_order(cuts, skeins, needed, earlier)
  require cuts.sum(cut => cut.last - cut.first + 1) == needed
    or last_meter_taken(earlier + cuts, skein.spinner) >= meter_by_meter(skein.stripes).size
  claim is_taken_in_order(cuts, skeins + [skein], needed, earlier)

  prove every i, cut in cuts { is_next_cut(cut, skeins + [skein], earlier + cuts[..i]) } by {
    longer_list_keeps_next(cut, skeins, skein, earlier + cuts[..i])
  }
}

proof fn cutting_keeps_order(
  cuts: [Cut],
  skeins: [Skein],
  skein: Skein,
  needed: Int,
  earlier: [Cut],
  next: Cut,
) {
  spec taken = (cuts + [next]).sum(cut => cut.last - cut.first + 1)

  require is_taken_in_order(cuts, skeins, needed, earlier) and next.is_from(skein)
  require next.first == last_meter_taken(earlier + cuts, skein.spinner) + 1
  require taken == needed or (taken < needed and next.last == meter_by_meter(skein.stripes).size)

  claim is_taken_in_order(cuts + [next], skeins + [skein], needed, earlier)

  prove are_used_up(skeins, earlier + cuts)
  prove (skeins + [skein])[..skeins.size] == skeins and (skeins + [skein])[skeins.size] == skein
  prove is_next_cut(next, skeins + [skein], earlier + cuts)
  prove every i, cut in cuts {
    is_next_cut(cut, skeins + [skein], earlier + (cuts + [next])[..i])
  } by {
    prove (cuts + [next])[..i] == cuts[..i]
    longer_list_keeps_next(cut, skeins, skein, earlier + cuts[..i])
  }

  prove (cuts + [next])[..cuts.size] == cuts
  prove every other in skeins + [skein] {
    last_meter_taken(earlier + (cuts + [next]), other.spinner) == max(
      last_meter_taken(earlier + cuts, other.spinner),
      last_meter_taken([next], other.spinner),
    )
  } by {
    prove earlier + (cuts + [next]) == (earlier + cuts) + [next]
    is_last_of_either(earlier + cuts, [next], other.spinner)
  }
}

pub proof fn goes_on_from_earlier(cuts: [Cut], skeins: [Skein], needed: Int, earlier: [Cut]) {
  require is_taken_in_order(cuts, skeins, needed, earlier)
  claim if are_all_apart(earlier) { are_all_apart(earlier + cuts) }
  claim if leave_no_gap(earlier) { leave_no_gap(earlier + cuts) }
  claim every cut in cuts {
    any skein in skeins { cut.is_from(skein) }
  }

  spec all = earlier + cuts
  prove every i in 0..earlier.size { all[..i] == earlier[..i] }
  prove every i in earlier.size..all.size {
    all[i].first == last_meter_taken(all[..i], all[i].skein) + 1
  } by {
    prove all[..i] == earlier + cuts[..i - earlier.size]
    prove is_next_cut(cuts[i - earlier.size], skeins, earlier + cuts[..i - earlier.size])
  }

  prove every i in earlier.size..all.size {
    every j in 0..i { all[i].is_apart_from(all[j]) }
  } by {
    prove all[..i][j] == all[j]
  }
}

pub proof fn apart_cuts_share_no_meter(cuts: [Cut], skein: Name, meter: Int) {
  require are_all_apart(cuts)
  claim cuts.count(cut => cut.has(skein, meter)) <= 1

  if cuts.size > 0 {
    apart_cuts_share_no_meter(cuts[..cuts.size - 1], skein, meter)
  }
}

pub proof fn used_meters_are_in_one_cut(cuts: [Cut], skein: Name, meter: Int) {
  require leave_no_gap(cuts) and meter >= 1
  claim cuts.count(cut => cut.has(skein, meter)) == Int(meter <= last_meter_taken(cuts, skein))

  if cuts.size > 0 {
    spec before = cuts[..cuts.size - 1]
    prove every i in 0..before.size { before[..i] == cuts[..i] }
    used_meters_are_in_one_cut(before, skein, meter)
  }
}
