// What the page says about the farm.
import ./rules/cocoon { Skein }
import ./rules/corner { Corner, anchors_needed }
import ./rules/loom { Work }
import ./rules/piece { Kind, Piece, Side }
import ./rules/silkworm { Silkworm, final_molt, leaves_to_outgrow }
import ./rules/stock { Share, Stock }
import ./rules/thread { Stretch, length }

pub fn meters(count: Int) -> Text { "{count.with_commas()} m" }

pub fn stripe(stretch: Stretch) -> Text { "{stretch.dye.label} {meters(stretch.meters)}" }

pub fn status(worm: Silkworm) -> Text {
  if worm.cocoon is some(cocoon) {
    spun = meters(length(cocoon.eights))
    return match worm.stage {
      :climbing => "Climbing to the nearest corner"
      :spinning => "Spinning a {cocoon.shape.label}: {spun}"
      :pupa => "Asleep in {spun} of silk"
      else => "A moth, off to lay an egg"
    }
  }

  match worm.stage {
    :egg => "An egg, ready when you are"
    :molting => "Sleeping through molt {worm.molts + 1} of {final_molt}"
    :seeking => "Needs a corner with three free anchors"
    else => eating_status(worm)
  }
}

fn eating_status(worm: Silkworm) -> Text {
  if worm.is_hungry() { return "Hungry. Its next stripe will be short" }
  leaves = (leaves_to_outgrow(worm.molts) - worm.eaten).with_noun("leaf", "leaves")
  goal = if worm.molts < final_molt { "molt {worm.molts + 1}" } else { "spinning" }
  activity = if worm.leaves_waiting() > 0 { "Eating" } else { "Waiting" }
  "{activity}, {leaves} from {goal}"
}

// It says what a caterpillar would make of the corner.
pub fn corner_caption(corner: Corner) -> Text {
  if not corner.has_enough_anchors() { return "{corner.anchors.size} of {anchors_needed} anchors" }
  if corner.cocoons > 0 { return "room for one more" }
  if corner.fits_two() { return "room for two" }
  if corner.is_flat() { "flat sheet" } else { "round cocoon" }
}

pub fn free_corners(corners: [Corner]) -> Text {
  free = corners.filter(corner => corner.has_enough_anchors())
  if free.is_empty() { return "No corner is free" }
  "{free.size.with_noun("corner is", "corners are")} free"
}

pub fn origin(skein: Skein) -> Text { "{meters(length(skein.stripes))} from a {skein.shape.label}" }

pub fn span(first: Int, last: Int) -> Text { "{first.with_commas()} to {last.with_commas()}" }

pub fn piece(woven: Piece) -> Text { "{woven.weave.name} {woven.kind.name}" }

pub fn size(kind: Kind) -> Text { "{kind.threads} warp threads by {kind.rows} weft rows" }

pub fn supply(planned: Piece, side: Side) -> Text {
  short = planned.short_by(side)
  if short > 0 { return "The {side.name} is {meters(short)} short." }
  "The {side.name} has its {meters(planned.kind.meters())}."
}

pub fn preview(planned: Piece) -> Text {
  if planned.has_its_silk() {
    "A preview, which spends no silk"
  } else {
    "Add skeins to fill it in"
  }
}

pub fn progress(work: Work) -> Text { "{work.rows} of {work.piece.kind.rows} rows woven" }

pub fn left(stock: Stock) -> Text {
  "{meters(stock.left)} left of {meters(length(stock.skein.stripes))}"
}

pub fn share(part: Share) -> Text {
  place = match part.place {
    :in_cloth(cloth, side) => "the {side.name} of {cloth.text()}"
    :on_loom(side) => "the {side.name} on the loom"
    :lost => "lost with a damaged save"
    :in_skein => "still in the skein"
  }

  "Meters {span(part.first, part.last)}: {place}"
}

pub fn shelf_total(shelf: [Stock]) -> Text {
  total = shelf.sum(stock => length(stock.skein.stripes))
  unused = shelf.sum(stock => stock.left)
  whole = "{shelf.size.with_noun("skein", "skeins")}, {meters(total)} of silk"
  if unused == total { whole } else { "{whole}, {meters(unused)} left" }
}

pub fn clear_away(count: Int) -> Text {
  "Clear away {count.with_noun("used-up skein", "used-up skeins")}"
}

pub fn rescue(skeins: Int, cloths: Int) -> Text {
  what = match (skeins, cloths) {
    (0, 0) => "No skeins were"
    (_, 0) => skeins.with_noun("skein was", "skeins were")
    (0, _) => "No skeins but {cloths.with_noun("cloth was", "cloths were")}"
    else => "{skeins.with_noun("skein", "skeins")} and {cloths.with_noun("cloth", "cloths")} were"
  }

  "The saved room was damaged, so this is a new one. {what} rescued."
}
