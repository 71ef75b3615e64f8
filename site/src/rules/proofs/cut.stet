// Why silk that's taken in order is never taken twice, and leaves no gap.
part of cut

pub proof fn goes_on_from_earlier(cuts: [Cut], skeins: [Skein], needed: Int, earlier: [Cut]) {
  require is_taken_in_order(cuts, skeins, needed, earlier)
  claim if are_all_apart(earlier) { are_all_apart(earlier + cuts) }
  claim if leave_no_gap(earlier) { leave_no_gap(earlier + cuts) }
  claim every cut in cuts {
    any skein in skeins { cut.is_from(skein) }
  }
}

pub proof fn apart_cuts_share_no_meter(cuts: [Cut], skein: Name, meter: Int) {
  require are_all_apart(cuts)
  claim cuts.count(cut => cut.has(skein, meter)) <= 1

  if cuts.size > 0 {
    apart_cuts_share_no_meter(cuts[..cuts.size - 1], skein, meter)
  }
}

pub proof fn used_meters_are_in_one_cut(cuts: [Cut], skein: Name, meter: Int) {
  require leave_no_gap(cuts) and meter >= 1
  claim cuts.count(cut => cut.has(skein, meter)) == Int(meter <= last_meter_taken(cuts, skein))

  if cuts.size > 0 {
    spec before = cuts[..cuts.size - 1]
    used_meters_are_in_one_cut(before, skein, meter)
  }
}
