import random
import ./cocoon { Skein }
import ./cut { take_silk }
import ./family { Name }
import ./thread { Stretch }

expect Kind.all.map(kind => kind.meters()) == [300, 720, 1800]

// The first four threads of the first four rows, with | where the warp is on top.
fn draft_of(weave: Weave) -> Text {
  List
    .filled_by(4, row => {
      List
        .filled_by(4, thread => if weave.has_warp_on_top(thread, row) { "|" } else { "-" })
        .join("")
    })
    .join(" ")
}

test draft_of {
  :tabby  => "|-|- -|-| |-|- -|-|"
  :twill  => "||-- |--| --|| -||-"
  :basket => "||-- ||-- --|| --||"
}

// Thirty skeins of a hundred meters, whose color may change at every one.
fn speckled_skeins(seed: Int) -> List<Skein> {
  var rng = random.new(seed)
  List.filled_by(30, i => Skein {
    spinner: Name { family: :pip, generation: i + 1 },
    shape: Shape.all[rng.below(3)],
    stripes: List.filled_by(100, _ => Stretch { dye: Dye.all[rng.below(7)], meters: 1 }),
  })
}

// Lays silk as a weaver would, a fifth of a meter at a time, and turns back at each edge.
fn walk(skeins: [Skein], pass_size: Int) -> Map<(Int, Int), Silk> {
  var laid = Map<(Int, Int), Silk>(), pass = 0, place = 0, step = 1
  for skein in skeins {
    for meter in skein.stripes {
      for _ in 0..5 {
        laid[(pass, place)] = Silk { dye: meter.dye, shape: skein.shape }
        if 0 <= place + step < pass_size { place += step } else { (pass, step) = (pass + 1, -step) }
      }
    }
  }

  laid
}

test "every crossing of every piece has the silk that a weaver would have laid there" {
  (kind, weave) = (Kind.all[each(0..3)], Weave.all[each(0..3)])
  (warp, weft) = (speckled_skeins(1), speckled_skeins(2))
  piece = Piece {
    kind,
    weave,
    warp: take_silk(warp, kind.meters(), []),
    weft: take_silk(weft, kind.meters(), []),
  }

  (down, across) = (walk(warp, kind.rows), walk(weft, kind.threads))
  crossings = piece.crossings()
  expect piece.has_its_silk() and crossings.size == kind.threads * kind.rows
  for row in 0..kind.rows {
    for thread in 0..kind.threads {
      expect crossings[row * kind.threads + thread] == Crossing {
        thread,
        row,
        warp: down.get((thread, row)),
        weft: across.get((row, thread)),
        has_warp_on_top: draft_of(weave)[row % 4 * 5 + thread % 4] == '|',
      }
    }
  }
}

test "a piece that's short has silk as far as that goes" {
  warp = take_silk(speckled_skeins(1), 31, [])
  piece = Piece { kind: :ribbon, weave: :tabby, warp, weft: [] }
  expect piece.short_by(:warp) == 269 and piece.short_by(:weft) == 300 and not piece.has_its_silk()
  for crossing in piece.crossings() {
    is_reached = crossing.thread < 2 or (crossing.thread == 2 and crossing.row < 5)
    expect (crossing.warp is not none) == is_reached and crossing.weft is none
  }
}
