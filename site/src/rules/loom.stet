// The loom, with the piece that's on it and the cloths that have come off it.
import json { Json }
import ./cut { Cut, are_all_apart }
import ./family { Name }
import ./piece { Kind, Piece, Weave }

pub data Plan {
  kind: Kind = :ribbon,
  weave: Weave = :tabby,
  warp: List<Name> = [],
  weft: List<Name> = [],
}

pub data ClothName { kind: Kind, number: Int }

pub fn ClothName.text(self) -> Text { "{@kind.label} {@number}" }

pub type Cloth { pub readonly number: Int, pub readonly piece: Piece }
  claim @number >= 1 and @piece.is_sound()

pub Cloth is Json

pub fn Cloth.name(self) -> ClothName { ClothName { kind: @piece.kind, number: @number } }

// They have the same name, or the same meter of some skein.
pub fn Cloth.clashes_with(self, other: Cloth) -> Bool {
  claim result == is_clash(self, other)

  (@piece.kind == other.piece.kind and @number == other.number)
    or @piece.warp.any(cut => other.piece.overlaps(cut))
    or @piece.weft.any(cut => other.piece.overlaps(cut))
}

spec fn is_clash(a: Cloth, b: Cloth) -> Bool {
  (a.piece.kind == b.piece.kind and a.number == b.number)
    or any cut in a.piece.warp + a.piece.weft {
      any other in b.piece.warp + b.piece.weft { not cut.is_apart_from(other) }
    }
}

// A piece on the loom, and how many of its rows are woven.
pub type Work { pub readonly piece: Piece, pub readonly rows: Size }
  claim @rows < @piece.kind.rows and @piece.is_sound()

pub Work is Json

// The cloths are in the order that they were finished.
pub type Loom { pub readonly cloths: List<Cloth>, pub readonly work: Work? }
  // No meter is woven twice.
  claim are_all_apart(cuts_in(@cloths, @work))
  // allow(slow-guard): the browser's storage holds only a few thousand cloths.
  claim every i, cloth in @cloths {
    every j in 0..i { @cloths[j].name() != cloth.name() }
  }

pub Loom is Json

pub fn Loom.new() -> Loom { Loom { cloths: [], work: none } }

// An empty loom, with the cloths of a damaged save.
pub fn Loom.rescued(found: [Cloth]) -> Loom {
  claim result.cloths == first_of_each_clash(found) and result.work is none

  var cloths = List<Cloth>()
  for cloth in found {
    if not cloths.any(kept => cloth.clashes_with(kept)) { cloths.push(cloth) }
  }

  Loom { cloths, work: none }
}

pub spec fn first_of_each_clash(cloths: [Cloth]) -> [Cloth] {
  last = cloths.last() else return []
  earlier = first_of_each_clash(cloths[..cloths.size - 1])
  is_repeat = any kept in earlier { is_clash(last, kept) }
  if is_repeat { earlier } else { earlier + [last] }
}

spec fn cuts_in(cloths: [Cloth], work: Work?) -> [Cut] {
  woven = cloths.flat_map(cloth => cloth.piece.warp + cloth.piece.weft)
  if work is some(unfinished) {
    woven + (unfinished.piece.warp + unfinished.piece.weft)
  } else {
    woven
  }
}

// All the silk that has been taken from skeins.
pub spec fn Loom.taken(self) -> [Cut] { cuts_in(@cloths, @work) }

pub fn Loom.cuts(self) -> List<Cut> {
  claim result == @taken()

  woven = @cloths.flat_map(cloth => cloth.piece.cuts())
  if @work is some(work) { woven + work.piece.cuts() } else { woven }
}

// Whether the unfinished piece has any of this skein.
pub fn Loom.has_silk_of(self, skein: Name) -> Bool {
  claim result
    == (@work is some(work) and any cut in work.piece.warp + work.piece.weft { cut.skein == skein })

  work = @work else return false
  work.piece.warp.any(cut => cut.skein == skein) or work.piece.weft.any(cut => cut.skein == skein)
}

pub fn Loom.cloth_named(self, name: ClothName) -> read Cloth? {
  claim every cloth in @cloths { (cloth.name() == name) == (result == cloth) }

  @cloths.first_where(cloth => cloth.name() == name)
}

// Looking for its name first is much quicker, when the shelf already has it.
pub fn Loom.could_keep(self, cloth: Cloth) -> Bool {
  @cloth_named(cloth.name()) is none and not @cloths.any(kept => cloth.clashes_with(kept))
}

// A rescue may have left a gap in the numbers, so this goes by the highest.
fn Loom.next_number(self, kind: Kind) -> Int {
  claim is_next_number(result, kind, @cloths)

  var highest = 0
  for cloth in @cloths {
    if cloth.piece.kind == kind { highest = max(highest, cloth.number) }
  }

  highest + 1
}

spec fn is_next_number(number: Int, kind: Kind, cloths: [Cloth]) -> Bool {
  (every cloth in cloths { cloth.piece.kind != kind or cloth.number < number })
    and (number == 1
      or any cloth in cloths { cloth.piece.kind == kind and cloth.number + 1 == number })
}

pub fn Loom.set_up(edit self, piece: Piece) {
  proved require @work is none
    and piece.is_sound()
    and are_all_apart(@taken() + (piece.warp + piece.weft))
  claim has_been_set_up(old self, self, piece)
  claim @taken() == old @taken() + (piece.warp + piece.weft)

  @work = Work { piece, rows: 0 }
}

pub spec fn has_been_set_up(before: Loom, after: Loom, piece: Piece) -> Bool {
  after.cloths == before.cloths
    and after.work is some(work)
    and work.piece == piece
    and work.rows == 0
}

// Adds some rows. With the last of them, the piece leaves the loom as a cloth.
pub fn Loom.throw_shuttle(edit self, count: Size) {
  claim has_been_thrown(old self, self, count)
  claim @taken() == old @taken()

  work = copy @work else return
  if work.rows + count < work.piece.kind.rows {
    @work = Work { piece: work.piece, rows: work.rows + count }
  } else {
    cloth = Cloth { number: @next_number(work.piece.kind), piece: work.piece }
    @cloths.push(cloth)
    @work = none
  }
}

pub spec fn has_been_thrown(before: Loom, after: Loom, count: Int) -> Bool {
  work = before.work else return after == before
  if work.rows + count < work.piece.kind.rows {
    return after.cloths == before.cloths
      and after.work?.piece == work.piece
      and after.work?.rows == work.rows + count
  }

  after.work is none
    and after.cloths.last() is some(cloth)
    and after.cloths == before.cloths + [cloth]
    and cloth.piece == work.piece
    and is_next_number(cloth.number, work.piece.kind, before.cloths)
}

pub fn Loom.unpick(edit self) {
  claim @work is none and @cloths == old @cloths
  claim @taken().is_prefix_of(old @taken())

  @work = none
}
