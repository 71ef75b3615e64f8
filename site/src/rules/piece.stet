// A piece of weaving: its size, its weave, its silk, and where each meter of that lies.
import json { Json }
import ./cocoon { Shape, Skein }
import ./cut { Cut, are_all_apart, is_taken_in_order, meters_in, take_silk }
import ./thread { Dye }

pub table Kind | label: Str     | threads: Size | rows: Size {
  ribbon       | "Ribbon"       | 20            | 75
  handkerchief | "Handkerchief" | 60            | 60
  scarf        | "Scarf"        | 50            | 180
}

pub const crossings_per_meter = 5

// How much it needs of warp, and again of weft.
pub fn Kind.meters(self) -> Size {
  claim result == match self {
    :ribbon => 300
    :handkerchief => 720
    :scarf => 1800
  }

  @threads * @rows / crossings_per_meter
}

pub table Weave | label: Str {
  tabby         | "Tabby"
  twill         | "Twill"
  basket        | "Basket"
}

pub fn Weave.has_warp_on_top(self, thread: Size, row: Size) -> Bool {
  match self {
    :tabby => (thread + row) % 2 == 0
    :twill => (thread + row) % 4 < 2
    :basket => (thread / 2 + row / 2) % 2 == 0
  }
}

pub table Side | label: Str {
  warp         | "Warp"
  weft         | "Weft"
}

// While it's only planned, it may be short of silk.
pub data Piece { kind: Kind, weave: Weave, warp: List<Cut>, weft: List<Cut> }
pub Piece is Json

// What these lists of skeins would give, after the earlier cuts. The warp takes its silk first.
pub fn Piece.new(kind: Kind, weave: Weave, warp: [Skein], weft: [Skein], earlier: [Cut]) -> Piece {
  claim result.kind == kind and result.weave == weave
  claim is_taken_in_order(result.warp, warp, kind.meters(), earlier)
  claim is_taken_in_order(result.weft, weft, kind.meters(), earlier + result.warp)

  warp_cuts = take_silk(warp, kind.meters(), earlier)
  weft_cuts = take_silk(weft, kind.meters(), earlier + warp_cuts)
  Piece { kind, weave, warp: warp_cuts, weft: weft_cuts }
}

// In the order that they were taken.
pub fn Piece.cuts(self) -> List<Cut> { @warp + @weft }

pub fn Piece.cuts_of(self, side: Side) -> [Cut] {
  if side == :warp { @warp } else { @weft }
}

pub fn Piece.overlaps(self, cut: Cut) -> Bool {
  @warp.any(own => not cut.is_apart_from(own)) or @weft.any(own => not cut.is_apart_from(own))
}

pub fn Piece.short_by(self, side: Side) -> Int {
  spec cuts = if side == :warp { @warp } else { @weft }
  claim result == @kind.meters() - cuts.sum(cut => cut.last - cut.first + 1)

  @kind.meters() - meters_in(@cuts_of(side))
}

pub fn Piece.has_its_silk(self) -> Bool {
  claim result
    == (@warp.sum(cut => cut.last - cut.first + 1) == @kind.meters()
      and @weft.sum(cut => cut.last - cut.first + 1) == @kind.meters())

  @short_by(:warp) == 0 and @short_by(:weft) == 0
}

// It has just the silk that it needs, and no meter twice.
pub spec fn Piece.is_sound(self) -> Bool {
  @warp.sum(cut => cut.last - cut.first + 1) == @kind.meters()
    and @weft.sum(cut => cut.last - cut.first + 1) == @kind.meters()
    and are_all_apart(@warp + @weft)
}

// A meter of warp or weft.
pub data Silk { dye: Dye, shape: Shape }

// A piece that's short has no silk at its last crossings.
pub data Crossing { thread: Size, row: Size, warp: Silk?, weft: Silk?, has_warp_on_top: Bool }

pub fn Crossing.showing(self) -> Silk? {
  if @has_warp_on_top { @warp } else { @weft }
}

// Row by row from the top, each from left to right.
pub fn Piece.crossings(self) -> List<Crossing> {
  (warp, weft) = (laid_end_to_end(@warp), laid_end_to_end(@weft))
  List.filled_by(@kind.threads * @kind.rows, i => {
    (thread, row) = (i % @kind.threads, i / @kind.threads)
    Crossing {
      thread,
      row,
      warp: warp.get(to_and_fro(thread, row, @kind.rows) / crossings_per_meter),
      weft: weft.get(to_and_fro(row, thread, @kind.threads) / crossings_per_meter),
      has_warp_on_top: @weave.has_warp_on_top(thread, row),
    }
  })
}

// How many crossings silk has made before it comes to this place in a pass, if it turns back at the
// end of each.
fn to_and_fro(pass: Size, place: Size, pass_size: Size) -> Int {
  pass * pass_size + if pass % 2 == 0 { place } else { pass_size - 1 - place }
}

fn laid_end_to_end(cuts: [Cut]) -> List<Silk> {
  var silk = List<Silk>()
  for cut in cuts {
    for stretch in cut.colors {
      silk.grow_by(stretch.meters, Silk { dye: stretch.dye, shape: cut.shape })
    }
  }

  silk
}
