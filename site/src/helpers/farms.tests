// Ready-made farms, which need no page.
import json
import ../rules/cocoon { Skein }
import ../rules/family { Family, Name }
import ../rules/farm { Farm }
import ../rules/loom { Plan }
import ../rules/opening { opening_farm }
import ../rules/silkworm { lifetime_leaves }
import ../rules/thread { Dye }

pub const juno = Name { family: :juno }
pub const miso = Name { family: :miso }

// Juno's pattern is 21 eights each of 4, 5, 4 and 3 meters, over and over, and each leaf gives 14
// eights. So her 3 honey leaves give 21 × 4 + 21 × 5 meters, and so on.
pub const junos_stripes: List<Text> = [
  "Honey 189 m", "Ember 105 m", "Rosehip 161 m", "Dusk 126 m", "Rain 147 m", "Jade 133 m",
]

// All five have eaten their fill, in stripes of their own, and the frame is bare.
pub fn farm_ready_to_spin() -> Farm {
  var farm = Farm()
  for family in Family.all { farm.hatch(family) }
  while farm.worms.any(worm => worm.stage != :seeking) {
    if farm.hungriest() is some(family) and farm.tree.first_leaf() is some(stalk) {
      dye = Dye.all[(farm.worm(family).meals.size / (1 + Int(family)) + Int(family)) % Dye.all.size]
      farm.feed(family, stalk, dye) catch _ { panic("it wanted a leaf, and there was one") }
    }

    farm.tick()
  }

  farm
}

pub fn farm_in_generation(generation: Int) -> Farm {
  picked = (generation - 1) * Family.all.size * lifetime_leaves
  saved = json.encode(Farm())
    .replace(`"generation":1`, "\"generation\":{generation}")
    .replace(`"picked":0`, "\"picked\":{picked}")
  json.decode<Farm>(saved) catch _ { panic("the room keeps the rules") }
}

// A new room after 15 seconds at Brisk, with Juno's silk unwound and then Miso's.
pub fn played_farm() -> Farm {
  var farm = opening_farm()
  for _ in 0..450 { farm.tick() }
  farm.unwind(juno, 210)
  farm.unwind(miso, 210)
  farm
}

pub fn weave(edit farm: Farm, plan: Plan) {
  farm.set_up(plan)
  farm.throw_shuttle(plan.kind.rows)
}

pub fn farm_with_handkerchief() -> Farm {
  var farm = played_farm()
  weave(edit farm, Plan { kind: :handkerchief, warp: [juno], weft: [miso] })
  farm
}

// The second ribbon has only this many of its 75 rows.
pub fn farm_with_two_ribbons(rows: Size = 75) -> Farm {
  var farm = played_farm()
  weave(edit farm, Plan { weave: :twill, warp: [juno, miso], weft: [juno] })
  farm.set_up(Plan { weave: :basket, warp: [juno, miso], weft: [miso] })
  farm.throw_shuttle(rows)
  farm
}

pub fn farm_with_juno_cleared() -> Farm {
  var farm = farm_with_two_ribbons()
  farm.clear_away([juno])
  farm
}

// This many skeins, from Miso on, each striped like Miso's.
pub fn farm_with_misos(count: Size) -> Farm {
  skein = played_farm().skeins[1]
  Farm.rescued(List.filled_by(count, i => Skein {
    ..skein,
    spinner: Name { ..miso, generation: i + 1 },
  }))
}
