// The loom, with the piece that's on it and the cloths that have come off it.
import json { Json }
import ./cut { Cut, are_all_apart }
import ./family { Name }
import ./piece { Kind, Piece, Weave }

pub data Plan {
  kind: Kind = :ribbon,
  weave: Weave = :tabby,
  warp: List<Name> = [],
  weft: List<Name> = [],
}

pub data ClothName { kind: Kind, number: Int }

pub fn ClothName.text(self) -> Text { "{@kind.label} {@number}" }

pub type Cloth { pub readonly number: Int, pub readonly piece: Piece }
  claim @number >= 1 and @piece.is_sound()

pub Cloth is Json

pub fn Cloth.name(self) -> ClothName { ClothName { kind: @piece.kind, number: @number } }

// A piece on the loom, and how many of its rows are woven.
pub type Work { pub readonly piece: Piece, pub readonly rows: Size }
  claim @rows < @piece.kind.rows and @piece.is_sound()

pub Work is Json

// The cloths are in the order that they were finished.
pub type Loom { pub readonly cloths: List<Cloth>, pub readonly work: Work? }
  // No meter is woven twice.
  claim are_all_apart(@cuts())
  // allow(slow-guard): the browser's storage holds only a few thousand cloths.
  claim every i, cloth in @cloths {
    every j in 0..i { @cloths[j].name() != cloth.name() }
  }

pub Loom is Json

pub fn Loom.new() -> Loom { Loom { cloths: [], work: none } }

// All the silk that has been taken from skeins.
pub fn Loom.cuts(self) -> List<Cut> {
  woven = @cloths.flat_map(cloth => cloth.piece.cuts())
  if @work is some(work) { woven + work.piece.cuts() } else { woven }
}

pub fn Loom.cloth_named(self, name: ClothName) -> read Cloth? {
  claim every cloth in @cloths { (cloth.name() == name) == (result == cloth) }

  @cloths.first_where(cloth => cloth.name() == name)
}

// A rescue may have left a gap in the numbers, so this goes by the highest.
fn Loom.next_number(self, kind: Kind) -> Int {
  claim is_next_number(result, kind, @cloths)

  var highest = 0
  for cloth in @cloths {
    if cloth.piece.kind == kind { highest = max(highest, cloth.number) }
  }

  highest + 1
}

spec fn is_next_number(number: Int, kind: Kind, cloths: [Cloth]) -> Bool {
  (every cloth in cloths { cloth.piece.kind != kind or cloth.number < number })
    and (number == 1
      or any cloth in cloths { cloth.piece.kind == kind and cloth.number + 1 == number })
}

pub fn Loom.set_up(edit self, piece: Piece) {
  proved require @work is none and piece.is_sound() and are_all_apart(@cuts() + piece.cuts())
  claim has_been_set_up(old self, self, piece)
  claim @cuts() == old @cuts() + piece.cuts()

  @work = Work { piece, rows: 0 }
}

pub spec fn has_been_set_up(before: Loom, after: Loom, piece: Piece) -> Bool {
  after.cloths == before.cloths
    and after.work is some(work)
    and work.piece == piece
    and work.rows == 0
}

// Adds some rows. With the last of them, the piece leaves the loom as a cloth.
pub fn Loom.throw_shuttle(edit self, count: Size) {
  claim has_been_thrown(old self, self, count)
  claim @cuts() == old @cuts()

  work = copy @work else return
  if work.rows + count < work.piece.kind.rows {
    @work = Work { piece: work.piece, rows: work.rows + count }
  } else {
    cloth = Cloth { number: @next_number(work.piece.kind), piece: work.piece }
    @cloths.push(cloth)
    @work = none
  }
}

pub spec fn has_been_thrown(before: Loom, after: Loom, count: Int) -> Bool {
  work = before.work else return after == before
  if work.rows + count < work.piece.kind.rows {
    return after.cloths == before.cloths
      and after.work?.piece == work.piece
      and after.work?.rows == work.rows + count
  }

  after.work is none
    and after.cloths.last() is some(cloth)
    and after.cloths == before.cloths + [cloth]
    and cloth.piece == work.piece
    and is_next_number(cloth.number, work.piece.kind, before.cloths)
}

pub fn Loom.unpick(edit self) {
  claim @work is none and @cloths == old @cloths
  claim @cuts().is_prefix_of(old @cuts())

  @work = none
}
