// Whole rooms, played at random beside a diary of what was done. This covers what the claims don't:
// that silkworms get to the end, that shapes are right, and that saving loses nothing.
import json
import random { Rng }
import ./cocoon { Shape }
import ./damage { is_workable }
import ./family { Family, Name }
import ./farm { Farm }
import ./frame { Kit }
import ./point { Point }
import ./thread { Dye }

data Diary { meals: Map<Name, List<Dye>> = Map(), shapes: Map<Name, Shape> = Map() }

fn feed(edit farm: Farm, edit diary: Diary, family: Family, dye: Dye) {
  farm.feed(family, farm.tree.first_leaf() else return, dye) catch _ { return }
  diary.meals.get_or_insert(farm.worm(family).name, []).push(dye)
}

// A cocoon is a double from the moment that its silk shares a corner, and never before.
fn tick(edit farm: Farm, edit diary: Diary) {
  could_change = farm.worms.any(worm => worm.stage == :seeking or worm.cocoon?.eights.size == 0)
  farm.tick()
  if not could_change { return }
  hanging = farm.hanging()
  silk = hanging.filter(cocoon => not cocoon.eights.is_empty()).map(cocoon => cocoon.corner.at)
  for cocoon in hanging {
    alone = if cocoon.corner.is_flat() { Shape.sheet } else { Shape.round }
    edit shape = diary.shapes.get_or_insert(cocoon.spinner, alone)
    if silk.count(at => at == cocoon.corner.at) > 1 { shape = :double }
    expect cocoon.shape == shape
  }
}

fn change_frame(edit farm: Farm, edit rng: Rng) {
  ends = List.filled_by(2, _ => Point { x: 500 + rng.below(250), y: 80 + rng.below(250) })
  match rng.below(8) {
    0 => farm.add_kit(Kit.all[rng.below(3)])
    1 => farm.remove_spare_twigs()
    2 | 3 => farm.remove_twig(copy rng.choice(farm.frame.twigs) else return)
    else => farm.add_twig(ends[0], ends[1])
  }
}

fn play_a_while(edit farm: Farm, edit diary: Diary, edit rng: Rng) {
  farm.hatch(Family.all[rng.below(5)])
  for _ in 0..rng.below(12) {
    feed(edit farm, edit diary, Family.all[rng.below(5)], Dye.all[rng.below(3)])
  }

  for _ in 0..rng.below(3) {
    _ = change_frame(edit farm, edit rng) catch _ { continue }
  }

  if rng.choice(farm.cocoons)?.spinner is some(spinner) { farm.unwind(spinner, rng.below(120)) }
  for _ in 0..rng.below(300) { tick(edit farm, edit diary) }
}

// Feeds, houses and unwinds everyone who has hatched. Ten minutes are enough for that.
fn see_everyone_through(edit farm: Farm, edit diary: Diary) {
  farm.remove_spare_twigs()
  for _ in 0..60 {
    for family in Family.all {
      for _ in 0..15 { feed(edit farm, edit diary, family, :jade) }
    }

    for spinner in farm.cocoons.map(cocoon => cocoon.spinner) { farm.unwind(spinner, 210) }
    if farm.hanging().is_empty() { farm.remove_spare_twigs() }
    _ = farm.add_kit(:star) catch _ {}
    for _ in 0..100 { tick(edit farm, edit diary) }
  }
}

fn without_repeats(dyes: [Dye]) -> List<Dye> {
  var runs = List<Dye>()
  for dye in dyes {
    if runs.last() != dye { runs.push(dye) }
  }

  runs
}

test "however a room is played and saved, all who hatch can end as their own skeins" (seed: u32) {
  set_time_limit(120s)
  var rng = random.new(seed), farm = Farm(), diary = Diary {}
  for _ in 0..rng.below(60) {
    play_a_while(edit farm, edit diary, edit rng)
    expect json.try_decode<Farm>(json.encode(farm)) == farm and is_workable(farm)
    for cocoon in farm.hanging() { expect diary.shapes.get(cocoon.spinner) == cocoon.shape }
  }

  see_everyone_through(edit farm, edit diary)
  expect farm.worms.all(worm => worm.stage == :egg) and farm.cocoons.is_empty()
  expect farm.skeins.size == diary.meals.size
  for name, meals in diary.meals {
    skein = farm.skein_of(name) else panic("{name.text()} has no skein")
    expect skein.stripes.map(stripe => stripe.dye) == without_repeats(meals)
    expect diary.shapes.get(name) == skein.shape
  }
}
