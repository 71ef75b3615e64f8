fn thread_of(parts: [(Dye, Meters)]) -> List<Stretch> {
  parts.map(((dye, meters)) => Stretch { dye, meters })
}

test "neighbors of one color join, and a color that comes back starts a new stripe" {
  thread = thread_of([(:rain, 2), (:rain, 3), (:honey, 4), (:rain, 1)])
  expect stripes_of(thread) == thread_of([(:rain, 5), (:honey, 4), (:rain, 1)])
  expect length(thread) == 10
}

test "no thread has no stripes" { expect stripes_of([]).is_empty() and dye_at([], 0.0) is none }

test "a color begins just where the last one ends" {
  thread = thread_of([(:rain, 2), (:honey, 4)])
  expect dye_at(thread, -0.1) is none and dye_at(thread, 6.0) is none
  expect dye_at(thread, 0.0) == Dye.rain and dye_at(thread, 1.9) == Dye.rain
  expect dye_at(thread, 2.0) == Dye.honey and dye_at(thread, 5.9) == Dye.honey
}

test "a part of a thread is cut at just the meters that were asked for" {
  thread = thread_of([(:rain, 2), (:honey, 4), (:jade, 3)])
  expect part_of(thread, 1, 7) == thread_of([(:rain, 1), (:honey, 4), (:jade, 1)])
  expect part_of(thread, 2, 6) == thread_of([(:honey, 4)])
  expect part_of(thread, 0, 9) == thread and part_of(thread, 3, 3).is_empty()
}
