// A saved room may be old or damaged. It's only read if it keeps the rules.
import json
import ./helpers/farms { farm_in_generation, farm_ready_to_spin }
import ./rules/cocoon { Cocoon, Skein }
import ./rules/corner { Corner }
import ./rules/damage { is_workable }
import ./rules/family { Family, Name }
import ./rules/farm { Farm }

// An earlier version of the page saved this. Every family is in its second generation.
const old_save: Str = embed "samples/stacked_double.json"

fn old_room() -> Farm {
  json.try_decode<Farm>(old_save) else panic("an old save should be read")
}

// Whether the room would still be read if its save had these in place of its own.
fn is_read_with(farm: Farm, cocoons: List<Cocoon>, skeins: List<Skein>) -> Bool {
  saved = json.encode(farm)
    .replace(json.encode(farm.cocoons), json.encode(cocoons))
    .replace(json.encode(farm.skeins), json.encode(skeins))
  json.try_decode<Farm>(saved) is not none
}

test "a room that an earlier version saved is read, with nothing lost" {
  expect json.encode(old_room()).replace(`,"cleared":[],"loom":{"cloths":[]}`, "")
    == old_save.trim()
  expect is_workable(old_room())
}

test "a save isn't read if two of its cocoons and skeins could have the same name" {
  farm = old_room()
  (cocoons, skeins) = (farm.cocoons, farm.skeins)
  expect is_read_with(farm, cocoons, skeins)
  expect not is_read_with(farm, [cocoons[0], cocoons[0]], skeins)
  expect not is_read_with(farm, cocoons, skeins + [skeins[0]])
  expect not is_read_with(farm, cocoons, [Skein { ..skeins[0], spinner: cocoons[0].spinner }])
  expect not is_read_with(farm, cocoons, [Skein { ..skeins[0], spinner: farm.worm(:bao).name }])
}

test "a save isn't read if a cocoon lacks part of its strand, or has none left to unwind" {
  farm = old_room()
  (eights, unwound, is_read) =
    each((210, 0, true), (210, 209, true), (209, 0, false), (211, 0, false), (210, 210, false))
  var cocoon = Cocoon(Name { family: :juno }, farm.cocoons[0].corner)
  for _ in 0..eights { cocoon.spin(:rain, false) }
  cocoon.unwind(unwound)
  expect is_read_with(farm, [cocoon], farm.skeins) == is_read
}

test "a save isn't read if a silkworm has molted too soon or too late" {
  var farm = Farm()
  farm.hatch(:pip)
  for stalk in 0..4 { farm.feed(:pip, stalk, :rain) }
  while farm.worm(:pip).eaten < 4 { farm.tick() }
  saved = json.encode(farm)
  molts = each(1, 2, 3)
  expect (json.try_decode<Farm>(saved.replace(`"molts":2`, "\"molts\":{molts}")) is none)
    == (molts != 2)
}

test "a save isn't read if a corner has more cocoons than it has anchors for" {
  farm = old_room()
  star = farm.corners().first_where(corner => corner.fits_two()) else panic("it has a star")

  // These are how many others each cocoon found there when it came.
  cases: List<(List<Size>, Bool)> = [
    ([0], true),
    ([0, 1], true),
    ([1, 1], true),
    ([0, 0], false),
    ([0, 1, 1], false),
  ]
  (found_there, is_read) = cases[each(0..5)]
  var cocoons = List<Cocoon>()
  for i, others in found_there {
    var cocoon = Cocoon(Name { family: Family.all[i] }, Corner { ..star, cocoons: others })
    for _ in 0..210 { cocoon.spin(:rain, false) }
    cocoons.push(cocoon)
  }

  expect is_read_with(farm, cocoons, []) == is_read
}

test "a save isn't read if a cocoon took anchors that weren't free" {
  expect old_save.contains(`"cocoons":0`)
  expect json.try_decode<Farm>(old_save.replace(`"cocoons":0`, `"cocoons":1`)) is none
}

// An earlier version made a double as soon as the second caterpillar had chosen the corner.
test "a climber's cocoon that was saved as a double stays one" {
  var farm = farm_ready_to_spin()
  farm.add_kit(:cross)
  farm.tick()
  farm = json.decode<Farm>(json.encode(farm).replace(`"round"`, `"double"`))
  while farm.cocoons.is_empty() { farm.tick() }
  expect farm.cocoons[0].shape == :double
}

test "a save is damaged if its silkworms are past the billionth generation" {
  expect is_workable(farm_in_generation(1_000_000_000))
  expect not is_workable(farm_in_generation(1_000_000_001))
}
