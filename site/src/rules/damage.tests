import ./family { Name }
import ./opening { opening_farm }

// It has two skeins, a finished cocoon and one that's being spun.
fn busy_farm() -> Farm {
  var farm = opening_farm()
  for _ in 0..2 {
    farm.feed(:bao, farm.tree.first_leaf() else panic("there are 18"), :jade)
  }

  for _ in 0..10 {
    farm.feed(:tansy, farm.tree.first_leaf() else panic("there are 18"), :jade)
  }

  for _ in 0..2 { farm.add_kit(:cross) }
  while farm.cocoons.size < 3 or (farm.worm(:tansy).cocoon?.eights.size else 0) == 0 { farm.tick() }
  farm.unwind(Name { family: :juno }, 210)
  farm.unwind(Name { family: :miso }, 210)
  farm
}

test "whichever name or number before the shelf is spoiled, both skeins are read" {
  set_time_limit(120s)
  farm = busy_farm()
  text = json.encode(farm)
  for at in 0..text.size - json.encode(farm.skeins).size - 1 {
    if text[at] is not '0'..='9' | 'a'..='z' or text[at - 1] is '0'..='9' | 'a'..='z' { continue }
    var bytes = concat([text])
    bytes[at] = if text[at].is_digit() { '9' } else if text[at - 1] == '"' { 'q' } else { continue }
    expect readable_skeins(bytes.utf8_lossy()) == farm.skeins
  }
}

test "skeins are read beside any JSON, however odd" {
  skeins = busy_farm().skeins
  odd: Text =
    each("[".repeat(20_000) + "]".repeat(20_000), "9".repeat(400), `"\ud83d\u0000"`, `{"\ud83d":1}`)
  expect readable_skeins("\{\"tree\":{odd},\"skeins\":{json.encode(skeins)}}") == skeins
}

expect ["", "null", "7", "[]", `{"farm":`].all(text => readable_skeins(text).is_empty())

// The room's text with this number in place of each of those that have this name, one at a time.
fn each_with(farm: Farm, name: Str, number: Int) -> List<Text> {
  label = "\"{name}\":"
  pieces: List<Text> = json.encode(farm).split_text(label).list().map(piece => "{piece}")
  expect pieces.size > 1
  List.filled_by(pieces.size - 1, i => {
    var changed = copy pieces
    piece = pieces[i + 1]
    changed[i + 1] = "{number}{piece[piece.bytes.skip(0, ascii_set("0123456789"))..]}"
    changed.join(label)
  })
}

test "any one position, length or timer may be near its limit, and none may be past it" {
  set_time_limit(120s)
  (name, limit, past) = each(
    ("x", 0, -1),
    ("x", 960, 961),
    ("y", 0, -1),
    ("y", 640, 641),
    ("meters", 999_990_000, 1_000_000_001),
    ("timer", 1_000_000_000_000_000, 1_000_000_000_000_001),
  )
  for text in each_with(busy_farm(), name, limit) { expect is_workable(json.decode<Farm>(text)) }
  for text in each_with(busy_farm(), name, past) { expect not is_workable(json.decode<Farm>(text)) }
}

test "a skein with too large a number is left out, and the room that's rescued can be read again" {
  (generation, meters, is_read) = each(
    (999_999_999, 1_000_000_000, true),
    (1_000_000_000, 40, false),
    (Int.max_value(), 40, false),
    (1, 4_000_000_000, false),
    (1, Int.max_value(), false),
  )
  others = busy_farm().skeins
  skein = Skein {
    spinner: Name { family: :juno, generation },
    shape: :round,
    stripes: [Stretch { dye: :rain, meters }],
  }

  farm = Farm.rescued(readable_skeins(json.encode([skein] + others)))
  expect farm.skeins == if is_read { [skein] + others } else { others }
  expect is_workable(json.decode<Farm>(json.encode(farm)))
}

test "eights that would add up to a skein that can't be read are damage already" {
  text = json.encode(opening_farm()).replace(`"meters":4`, `"meters":10000000`)
  expect not is_workable(json.decode<Farm>(text))
}
