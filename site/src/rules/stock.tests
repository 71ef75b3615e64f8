import random
import ./family { Family }
import ./farm { Farm }
import ./loom { Plan }
import ./thread { Stretch }

const pip = Name { family: :pip }

fn pips_skein(meters: Int) -> Skein {
  Skein { spinner: pip, shape: :round, stripes: [Stretch { dye: :rain, meters }] }
}

test "a skein that damage has shortened is used up, and its shares stop at its end" {
  var farm = Farm.rescued([pips_skein(2000)])
  for _ in 0..2 {
    farm.set_up(Plan { warp: [pip], weft: [pip] })
    farm.throw_shuttle(75)
  }

  loom = Loom.rescued(farm.loom.cloths[1..])
  (meters, left, lasts, final_place) = each(
    (500, 0, "500", Place.lost),
    (700, 0, "600 700", Place.in_cloth(ClothName { kind: :ribbon, number: 2 }, :warp)),
    (1201, 1, "600 900 1200 1201", Place.in_skein),
  )
  shares = shares_of(pips_skein(meters), loom)
  expect stock_of([pips_skein(meters)], loom.cuts())[0].left == left
  expect shares.map(share => "{share.last}").join(" ") == lasts
  expect shares[0].place == :lost and shares.last()?.place == final_place
}

test "a skein with nothing left isn't used up until its last piece is off the loom" {
  var farm = Farm.rescued([pips_skein(600)])
  farm.set_up(Plan { warp: [pip], weft: [pip] })
  farm.throw_shuttle(74)
  before = copy farm
  farm.clear_away([pip])
  expect farm == before
  farm.throw_shuttle(1)
  farm.clear_away([pip, pip])
  expect farm.skeins.is_empty() and farm.cleared == [pip]
}

test "on any shelf, a skein's name offers it first, and then others in their order" (seed: u32) {
  var rng = random.new(seed), shelf = List<Stock>()
  for family in Family.all {
    for generation in 1..=[0, 4, 45, 130][rng.below(4)] {
      skein = Skein { ..pips_skein(600), spinner: Name { family, generation } }
      shelf.push(Stock { skein, left: 600 })
    }
  }

  if rng.chance(0.5) { shelf.reverse() } else { rng.shuffle(edit shelf) }
  for stock in shelf.filter(it => it.skein.spinner.generation <= 2 or rng.chance(0.05)) {
    name = stock.skein.spinner.text()
    typed = [name, "{name.upper_ascii()} ", "  {name.lower_ascii()}"][rng.below(3)]
    others = shelf.filter(other => other != stock and other.skein.spinner.text().starts_with(name))
    expect offers(shelf, typed) == [stock] + others[..min(others.size, 99)]
  }
}
