// Silk thread, and how it's unwound into stripes.

// The feed that a leaf was dipped in, and so the color of the silk that's made from it.
pub table Dye | label: Str | color: Literal {
  plain       | "Plain"    | "#f6eedb"
  honey       | "Honey"    | "#f4c04a"
  ember       | "Ember"    | "#ec7a3c"
  rosehip     | "Rosehip"  | "#e2506e"
  dusk        | "Dusk"     | "#9d72d4"
  rain        | "Rain"     | "#4f9be0"
  jade        | "Jade"     | "#3fbf9b"
}

// A length of thread that's all one color.
pub data Stretch { dye: Dye, meters: Meters }
pub type Meters = Int where it >= 1

pub fn length(thread: [Stretch]) -> Int { thread.sum(stretch => stretch.meters) }

// The color of every meter of a thread, from one end to the other. Two threads are the same if
// these are, however they've been divided into stretches.
pub spec fn meter_by_meter(thread: [Stretch]) -> [Dye] {
  thread.flat_map(stretch => range_list(0, stretch.meters).map(_ => stretch.dye))
}

pub proof fn has_a_color_for_each_meter(thread: [Stretch]) {
  claim meter_by_meter(thread).size == thread.sum(stretch => stretch.meters)
}

// Joins the neighbors that share a color, which gives a skein's stripes.
pub fn stripes_of(thread: [Stretch]) -> List<Stretch> {
  claim meter_by_meter(result) == meter_by_meter(thread)
  claim length(result) == length(thread)
  claim every i in 1..result.size { result[i - 1].dye != result[i].dye }

  var stripes = List<Stretch>()
  for at, stretch in thread {
    invariant meter_by_meter(stripes) == meter_by_meter(thread[..at])
    invariant length(stripes) == length(thread[..at])
    invariant every i in 1..stripes.size { stripes[i - 1].dye != stripes[i].dye }

    if stripes.last()?.dye == stretch.dye {
      stripes[stripes.size - 1].meters += stretch.meters
    } else {
      stripes.push(stretch)
    }
  }

  stripes
}

// What lies between two points that are these many meters along a thread.
pub fn part_of(thread: [Stretch], from: Int, to: Int) -> List<Stretch> {
  require 0 <= from <= to <= length(thread)
  claim meter_by_meter(result) == meter_by_meter(thread)[from..to]
  claim result.sum(stretch => stretch.meters) == to - from

  proof has_a_color_for_each_meter(thread)
  var part = List<Stretch>(), passed = 0
  for at, stretch in thread {
    invariant passed == meter_by_meter(thread[..at]).size
    invariant meter_by_meter(part)
      == meter_by_meter(thread[..at])[min(from, passed)..min(to, passed)]

    meters = min(passed + stretch.meters, to) - max(passed, from)
    if meters > 0 { part.push(Stretch { dye: stretch.dye, meters }) }
    passed += stretch.meters
  }

  part
}

// The color that lies this many meters along a thread, or none beyond its ends.
pub fn dye_at(thread: [Stretch], meters: F64) -> Dye? {
  if meters < 0.0 { return none }
  var end = 0
  for stretch in thread {
    end += stretch.meters
    if meters < F64(end) { return stretch.dye }
  }

  none
}
