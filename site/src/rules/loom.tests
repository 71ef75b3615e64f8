import random { Rng }
import ./cocoon { Shape, Skein }
import ./cut { meters_used }
import ./family { Family }
import ./farm { Farm }
import ./refusal { Refusal }
import ./thread { Dye, Stretch }

fn dyes_of(thread: [Stretch]) -> List<Dye> {
  thread.flat_map(stretch => List.filled(stretch.meters, stretch.dye))
}

data Meter { skein: Name, number: Int, dye: Dye, shape: Shape }
data ModelPiece { kind: Kind, weave: Weave, warp: List<Meter>, weft: List<Meter> }

// The README's rules for the loom, with each meter carried from place to place by itself.
data Model {
  skeins: Map<Name, List<Meter>>,
  on_loom: ModelPiece? = none,
  rows_woven: Int = 0,
  cloths: List<(Text, ModelPiece)> = [],
}

table needs(kind: Kind) -> (Int, Int) {
  :ribbon       => (300, 75)
  :handkerchief => (720, 60)
  :scarf        => (1800, 180)
}

fn draw_off(edit skeins: Map<Name, List<Meter>>, list: [Name], needed: Int) -> List<Meter> {
  var taken = List<Meter>()
  for name in list {
    if edit skeins.get(name) is some(left) {
      while taken.size < needed and not left.is_empty() { taken.push(left.remove(0)) }
    }
  }

  taken
}

fn Model.set_up(edit self, plan: Plan) -> Refusal? {
  if @on_loom is not none { return :loom_in_use }
  var skeins = @skeins
  (needed, _) = needs(plan.kind)
  warp = draw_off(edit skeins, plan.warp, needed)
  weft = draw_off(edit skeins, plan.weft, needed)
  if warp.size < needed or weft.size < needed { return :short_of_silk }
  (@skeins, @rows_woven) = (skeins, 0)
  @on_loom = ModelPiece { kind: plan.kind, weave: plan.weave, warp, weft }
  none
}

fn Model.throw_once(edit self) {
  kind = @on_loom?.kind else return
  @rows_woven += 1
  if @rows_woven == needs(kind).1 and @on_loom.take() is some(piece) {
    number = @cloths.count(((_, cloth)) => cloth.kind == kind) + 1
    @cloths.push(("{kind.label} {number}", piece))
  }
}

fn Model.unpick(edit self) {
  piece = @on_loom.take() else return
  for meter in (piece.warp + piece.weft).reversed() {
    @skeins.get_or_insert(meter.skein, []).insert(0, meter)
  }
}

// A skein goes only if it would still be empty after unpicking.
fn Model.clear_away(edit self, names: [Name]) {
  var unpicked = copy self
  unpicked.unpick()
  @skeins.retain((name, _) => not (names.has(name) and unpicked.skeins.get(name)?.size == 0))
}

fn meters_of(skein: Name, shape: Shape, first: Int, thread: [Stretch]) -> List<Meter> {
  dyes = dyes_of(thread)
  List.filled_by(dyes.size, i => Meter { skein, number: first + i, dye: dyes[i], shape })
}

fn as_model(piece: Piece) -> ModelPiece {
  warp = piece.warp.flat_map(cut => meters_of(cut.skein, cut.shape, cut.first, cut.colors))
  weft = piece.weft.flat_map(cut => meters_of(cut.skein, cut.shape, cut.first, cut.colors))
  ModelPiece { kind: piece.kind, weave: piece.weave, warp, weft }
}

fn silk_left(farm: Farm) -> Map<Name, List<Meter>> {
  Map.of(farm.skeins, skein => {
    whole = meters_of(skein.spinner, skein.shape, 1, skein.stripes)
    used = meters_used(farm.loom.cuts(), skein.spinner)
    (skein.spinner, whole.filter(meter => meter.number > used))
  })
}

// Most stripes are a multiple of 60 m, so that a cut often ends just where a stripe or a skein
// does.
fn random_skein(edit rng: Rng, spinner: Name) -> Skein {
  var stripes = List<Stretch>()
  for _ in 0..rng.below(12) {
    meters = if rng.chance(0.9) { 60 * (1 + rng.below(5)) } else { 1 + rng.below(3) }
    stripes.push(Stretch { dye: Dye.all[rng.below(7)], meters })
  }

  Skein { spinner, shape: Shape.all[rng.below(3)], stripes }
}

// A list may name a skein twice, or one that isn't on the shelf.
fn random_list(edit rng: Rng) -> List<Name> {
  var list = List<Name>()
  for _ in 0..rng.below(6) {
    list.push(Name { family: Family.all[rng.below(5)], generation: 1 + rng.below(2) })
  }

  list
}

fn set_up_both(edit farm: Farm, edit model: Model, edit rng: Rng) {
  (kind, weave) = (Kind.all[rng.below(3)], Weave.all[rng.below(3)])
  warp = random_list(edit rng)
  plan = Plan { kind, weave, warp, weft: random_list(edit rng) }
  (previewed, refusal) = (farm.preview(plan), model.set_up(plan))
  farm.set_up(plan) catch given {
    expect refusal == given
    return
  }

  expect refusal is none and farm.loom.work?.piece == previewed
}

test "however the loom is used, every meter is where a weaver would have put it" (seed: u32) {
  set_time_limit(120s)
  var rng = random.new(seed), skeins = List<Skein>()
  for i in 0..9 {
    skeins.push(random_skein(edit rng, Name { family: Family.all[i % 5], generation: 1 + i / 5 }))
  }

  var farm = Farm.rescued(skeins)
  var model = Model { skeins: silk_left(farm) }
  for _ in 0..35 {
    match rng.below(8) {
      0 => {
        farm.unpick()
        model.unpick()
      }
      1..=3 => {
        count = [0, 1, 59, 60, 74, 180][rng.below(6)]
        farm.throw_shuttle(count)
        for _ in 0..count { model.throw_once() }
      }
      4 => {
        names = random_list(edit rng) + random_list(edit rng)
        farm.clear_away(names)
        model.clear_away(names)
      }
      else => set_up_both(edit farm, edit model, edit rng)
    }

    expect farm.skeins == skeins.filter(skein => model.skeins.has(skein.spinner))
    expect silk_left(farm) == model.skeins
    expect farm.loom.work.map(work => as_model(work.piece)) == model.on_loom
    expect farm.loom.work is none or farm.loom.work?.rows == model.rows_woven
    expect farm.loom.cloths.map(cloth => (cloth.name().text(), as_model(cloth.piece)))
      == model.cloths
    expect json.try_decode<Farm>(json.encode(farm)) == farm
  }
}
