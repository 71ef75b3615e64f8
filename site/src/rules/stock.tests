import ./farm { Farm }
import ./loom { Plan }
import ./thread { Stretch }

const pip = Name { family: :pip }

fn pips_skein(meters: Int) -> Skein {
  Skein { spinner: pip, shape: :round, stripes: [Stretch { dye: :rain, meters }] }
}

test "a skein that damage has shortened is used up, and its shares stop at its end" {
  var farm = Farm.rescued([pips_skein(2000)])
  for _ in 0..2 {
    farm.set_up(Plan { warp: [pip], weft: [pip] })
    farm.throw_shuttle(75)
  }

  loom = Loom.rescued(farm.loom.cloths[1..])
  (meters, left, lasts, final_place) = each(
    (500, 0, "500", Place.lost),
    (700, 0, "600 700", Place.in_cloth(ClothName { kind: :ribbon, number: 2 }, :warp)),
    (1201, 1, "600 900 1200 1201", Place.in_skein),
  )
  shares = shares_of(pips_skein(meters), loom)
  expect stock_of([pips_skein(meters)], loom.cuts())[0].left == left
  expect shares.map(share => "{share.last}").join(" ") == lasts
  expect shares[0].place == :lost and shares.last()?.place == final_place
}

test "a skein with nothing left isn't used up until its last piece is off the loom" {
  var farm = Farm.rescued([pips_skein(600)])
  farm.set_up(Plan { warp: [pip], weft: [pip] })
  farm.throw_shuttle(74)
  before = copy farm
  farm.clear_away([pip])
  expect farm == before
  farm.throw_shuttle(1)
  farm.clear_away([pip, pip])
  expect farm.skeins.is_empty() and farm.cleared == [pip]
}
