// What's left of each skein, and where the rest of it went.
import ./cocoon { Skein }
import ./cut { Cut, last_meter_taken, meters_used }
import ./family { Name }
import ./loom { ClothName, Loom }
import ./piece { Piece, Side }
import ./thread { Stretch, length, part_of }

pub data Stock { skein: Skein, left: Int }

pub fn Stock.is_whole(self) -> Bool { @left == length(@skein.stripes) }

pub fn Stock.stripes_left(self) -> List<Stretch> {
  whole = length(@skein.stripes)
  part_of(@skein.stripes, whole - @left, whole)
}

// What's left once these cuts have been made too.
pub fn Stock.after(self, cuts: [Cut]) -> Stock {
  spec whole = @skein.stripes.sum(stripe => stripe.meters)
  claim result.skein == @skein
  claim result.left == min(@left, max(whole - last_meter_taken(cuts, @skein.spinner), 0))

  beyond = max(length(@skein.stripes) - meters_used(cuts, @skein.spinner), 0)
  Stock { skein: @skein, left: min(@left, beyond) }
}

// A damaged skein may be shorter than a cloth says that it was, and then it's used up.
pub fn stock_of(skeins: [Skein], cuts: [Cut]) -> List<Stock> {
  claim result.size == skeins.size
  claim every i, skein in skeins {
    whole = skein.stripes.sum(stripe => stripe.meters)
    result[i].skein == skein
      and result[i].left == max(whole - last_meter_taken(cuts, skein.spinner), 0)
  }

  // There may be thousands of each, so this goes through the cuts only once.
  var used = Map<Name, Int>()
  for at, cut in cuts {
    invariant every name: Name {
      (used.get(name) else 0) == last_meter_taken(cuts[..at], name)
    }

    used[cut.skein] = max(used.get(cut.skein) else 0, cut.last)
  }

  skeins.map(skein => {
    Stock { skein, left: max(length(skein.stripes) - (used.get(skein.spinner) else 0), 0) }
  })
}

// Unpicking would give silk back, so a skein isn't used up while any of it is on the loom.
pub spec fn is_used_up(skein: Skein, loom: Loom) -> Bool {
  last_meter_taken(loom.taken(), skein.spinner) >= skein.stripes.sum(stripe => stripe.meters)
    and not loom.has_silk_of(skein.spinner)
}

pub fn used_up(shelf: [Stock], loom: Loom) -> List<Name> {
  shelf
    .filter(stock => stock.left == 0 and not loom.has_silk_of(stock.skein.spinner))
    .map(stock => stock.skein.spinner)
}

// The rest are found by typing.
const most_offered = 100

// What the loom offers for some typing. A name can be part of many others, so the skein that has
// just that name comes first. The rest keep their order.
pub fn offers(addable: [Stock], typed: Str) -> List<Stock> {
  wanted = typed.trim().lower_ascii()
  var found = addable.filter(stock => stock.lower_name().contains(wanted))
  if found.find_where(stock => stock.lower_name() == wanted) is some(at) {
    found.insert(0, found.remove(at))
  }

  found.truncate(most_offered)
  found
}

fn Stock.lower_name(self) -> Text { @skein.spinner.text().lower_ascii() }

// Meters are only lost with a cloth that a rescue couldn't keep.
pub type Place = in_cloth(ClothName, Side) | on_loom(Side) | lost | in_skein
pub data Share { first: Int, last: Int, place: Place }

// Where each part of a skein is, from its first meter to its last.
pub fn shares_of(skein: Skein, loom: Loom) -> List<Share> {
  var taken = loom.cloths.flat_map(cloth => shares_in(cloth.piece, skein.spinner, cloth.name()))
  if loom.work is some(work) { taken.append(shares_in(work.piece, skein.spinner, none)) }

  whole = length(skein.stripes)
  var shares = List<Share>(), next = 1
  for share in taken.sorted_by(it => it.first) {
    if share.first > whole { break }
    if share.first > next {
      shares.push(Share { first: next, last: share.first - 1, place: :lost })
    }

    shares.push(Share { ..share, last: min(share.last, whole) })
    next = share.last + 1
  }

  place = if taken.any(share => share.first > whole) { Place.lost } else { Place.in_skein }
  if next <= whole { shares.push(Share { first: next, last: whole, place }) }
  shares
}

fn shares_in(piece: Piece, skein: Name, cloth: ClothName?) -> List<Share> {
  Side.all.flat_map(side => {
    place = if cloth is some(name) { Place.in_cloth(name, side) } else { Place.on_loom(side) }
    cuts = piece.cuts_of(side).filter(cut => cut.skein == skein)
    cuts.map(cut => Share { first: cut.first, last: cut.last, place })
  })
}
