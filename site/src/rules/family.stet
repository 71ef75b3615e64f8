// The five families, each of which hands down its own way of laying figure eights.

// - `swing` is the length of an ordinary eight, in meters of thread.
// - `beat` is how many eights it takes for the swing to swell and shrink again.
// - `turn` is how many degrees the head turns between one eight and the next.
// - `width` is how fat an eight is, as a percentage of its length.
pub table Family | label: Str | pattern: Str  | swing: Int | beat: Int | turn: Int | width: Int {
  miso           | "Miso"     | "rosette"     | 4          | 8         | 137       | 55
  pip            | "Pip"      | "tight plait" | 3          | 4         | 90        | 35
  juno           | "Juno"     | "slow tide"   | 4          | 84        | 7         | 70
  tansy          | "Tansy"    | "long lace"   | 5          | 12        | 60        | 25
  bao            | "Bao"      | "ripple"      | 4          | 44        | 23        | 95
}

// How much thread goes into a family's eight at this place in its pattern.
pub fn Family.swing_at(self, index: Size) -> Int {
  claim result == inherited_meters(self, index)

  // Even after a lean meal, there's some thread in every eight.
  claim result >= 2

  match index % @beat * 4 / @beat {
    1 => @swing + 1
    3 => @swing - 1
    else => @swing
  }
}

// A pattern has four runs of eights: ordinary, a meter longer, ordinary, and a meter shorter. This
// is kept apart from the table above, so that one slip can't change both.
pub spec fn inherited_meters(family: Family, index: Int) -> Int {
  (ordinary, run) = match family {
    :miso => (4, 2)
    :pip => (3, 1)
    :juno => (4, 21)
    :tansy => (5, 3)
    :bao => (4, 11)
  }

  ordinary + [0, 1, 0, -1][(index / run).floor_mod(4)]
}

// No two silkworms ever have the same name, so this also identifies a cocoon or a skein.
pub data Name { family: Family, generation: Generation = 1 }
pub type Generation = Int where it >= 1

pub fn Name.child(self) -> Name { Name { family: @family, generation: @generation + 1 } }

pub fn Name.text(self) -> Text {
  if @generation == 1 { @family.label } else { "{@family.label} {roman(@generation)}" }
}

fn roman(number: Int) -> Text {
  if number >= 40 { return "{number}" }
  ones = ["", "I", "II", "III", "IV", "V", "VI", "VII", "VIII", "IX"]
  "X".repeat(number / 10) + ones[number % 10]
}
