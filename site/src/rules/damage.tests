import ./family { Name }
import ./loom { Plan }
import ./opening { opening_farm }

// It has two skeins, a finished cocoon and one that's being spun.
fn busy_farm() -> Farm {
  var farm = opening_farm()
  for _ in 0..2 {
    farm.feed(:bao, farm.tree.first_leaf() else panic("there are 18"), :jade)
  }

  for _ in 0..10 {
    farm.feed(:tansy, farm.tree.first_leaf() else panic("there are 18"), :jade)
  }

  for _ in 0..2 { farm.add_kit(:cross) }
  while farm.cocoons.size < 3 or (farm.worm(:tansy).cocoon?.eights.size else 0) == 0 { farm.tick() }
  farm.unwind(Name { family: :juno }, 210)
  farm.unwind(Name { family: :miso }, 210)
  farm
}

test "whichever name or number before the shelf is spoiled, both skeins are read" {
  set_time_limit(120s)
  farm = busy_farm()
  text = json.encode(farm)
  for at in 0..(text.find_bytes(json.encode(farm.skeins)) else panic("they're in it")) {
    if text[at] is not '0'..='9' | 'a'..='z' or text[at - 1] is '0'..='9' | 'a'..='z' { continue }
    var bytes = concat([text])
    bytes[at] = if text[at].is_digit() { '9' } else if text[at - 1] == '"' { 'q' } else { continue }
    expect readable_skeins(bytes.utf8_lossy()) == farm.skeins
  }
}

test "skeins are read beside any JSON, however odd" {
  skeins = busy_farm().skeins
  odd: Text =
    each("[".repeat(20_000) + "]".repeat(20_000), "9".repeat(400), `"\ud83d\u0000"`, `{"\ud83d":1}`)
  expect readable_skeins("\{\"tree\":{odd},\"skeins\":{json.encode(skeins)}}") == skeins
}

expect ["", "null", "7", "[]", `{"farm":`].all(text => readable_skeins(text).is_empty())

// The room's text with this number in place of each of those that have this name, one at a time.
fn each_with(farm: Farm, name: Str, number: Int) -> List<Text> {
  label = "\"{name}\":"
  pieces: List<Text> = json.encode(farm).split_text(label).list().map(piece => "{piece}")
  expect pieces.size > 1
  List.filled_by(pieces.size - 1, i => {
    var changed = copy pieces
    piece = pieces[i + 1]
    changed[i + 1] = "{number}{piece[piece.bytes.skip(0, ascii_set("0123456789"))..]}"
    changed.join(label)
  })
}

test "any one position, length or timer may be near its limit, and none may be past it" {
  set_time_limit(120s)
  (name, limit, past) = each(
    ("x", 0, -1),
    ("x", 960, 961),
    ("y", 0, -1),
    ("y", 640, 641),
    ("meters", 999_990_000, 1_000_000_001),
    ("timer", 1_000_000_000_000_000, 1_000_000_000_000_001),
  )
  for text in each_with(busy_farm(), name, limit) { expect is_workable(json.decode<Farm>(text)) }
  for text in each_with(busy_farm(), name, past) { expect not is_workable(json.decode<Farm>(text)) }
}

test "a skein with too large a number is left out, and the room that's rescued can be read again" {
  (generation, meters, is_read) = each(
    (999_999_999, 1_000_000_000, true),
    (1_000_000_000, 40, false),
    (Int.max_value(), 40, false),
    (1, 4_000_000_000, false),
    (1, Int.max_value(), false),
  )
  others = busy_farm().skeins
  skein = Skein {
    spinner: Name { family: :juno, generation },
    shape: :round,
    stripes: [Stretch { dye: :rain, meters }],
  }

  farm = Farm.rescued(readable_skeins(json.encode([skein] + others)))
  expect farm.skeins == if is_read { [skein] + others } else { others }
  expect is_workable(json.decode<Farm>(json.encode(farm)))
}

test "eights that would add up to a skein that can't be read are damage already" {
  text = json.encode(opening_farm()).replace(`"meters":4`, `"meters":10000000`)
  expect not is_workable(json.decode<Farm>(text))
}

// Two ribbons, of Juno and then of Juno and Miso, and a third of Miso that's still on the loom.
fn woven_farm() -> Farm {
  var farm = busy_farm()
  (juno, miso) = (Name { family: :juno }, Name { family: :miso })
  for _ in 0..3 {
    farm.throw_shuttle(75)
    farm.set_up(Plan { warp: [juno, miso], weft: [juno, miso] })
  }

  farm
}

fn rescued_from(text: Str) -> Farm {
  skeins = readable_skeins(text)
  Farm.rescued(skeins, cloths: readable_cloths(text), cleared: readable_cleared(text, skeins))
}

fn is_read(text: Str) -> Bool {
  json.try_decode<Farm>(text) is some(farm) and is_workable(farm) and has_every_piece_in(farm, text)
}

test "a cut isn't taken for a skein, nor the piece on the loom for a cloth" {
  farm = woven_farm()
  text = json.encode(farm)
  expect is_read(text) and farm.loom.cloths.size == 2 and farm.loom.work is not none
  expect readable_skeins(text) == farm.skeins and readable_cloths(text) == farm.loom.cloths
}

test "a spoiled name or a huge number in the loom is damage, and costs only the cloth that it's in" {
  set_time_limit(120s)
  farm = woven_farm()
  text = json.encode(farm)
  for at in text.size - json.encode(farm.loom).size - `loom":}`.size..text.size {
    is_name = text[at - 1] == '"' and text[at] is 'a'..='z'
    is_number = text[at - 1] == ':' and text[at].is_digit()

    // A name with no generation is of the first.
    if not (is_name or is_number) or text[at..].starts_with("generation") { continue }
    end = text.bytes.skip(at, ascii_set("0123456789"))
    damaged = "{text[..at]}{if is_name { "q" } else { "{Int.max_value()}" }}{text[end..]}"
    intact = farm.loom.cloths.filter(cloth => damaged.contains(json.encode(cloth)))
    rescued = rescued_from(damaged)
    expect not is_read(damaged) and is_read(json.encode(rescued))
    expect rescued.loom.cloths == intact and rescued.skeins == farm.skeins
  }
}

// A ribbon whose warp and weft begin at these meters of one of Bao's line.
fn ribbon_text(number: Int, generation: Int, warp: Int, weft: Int) -> Text {
  skein = "\"skein\":\{\"family\":\"bao\",\"generation\":{generation}},\"shape\":\"round\""
  colors = `"colors":[{"dye":"rain","meters":300}]`
  cuts = [warp, weft].map(at => "[\{{skein},\"first\":{at},\"last\":{at + 299},{colors}}]")
  piece = "\{\"kind\":\"ribbon\",\"weave\":\"tabby\",\"warp\":{cuts[0]},\"weft\":{cuts[1]}}"
  "\{\"number\":{number},\"piece\":{piece}}"
}

test "of two cloths with the same name or the same meter, the first is kept" {
  cloths = [
    ribbon_text(2, 1, 601, 901),
    ribbon_text(2, 9, 1, 301),      // This has the first one's name,
    ribbon_text(3, 1, 1200, 1501),  // and this its last meter.
    ribbon_text(4, 2, 1, 300),      // This has a meter twice.
    ribbon_text(3, 1, 1201, 1501),
    ribbon_text(1, 3, 1, 301),
  ]

  farm = rescued_from("[{cloths.join(",")}]")
  expect farm.loom.cloths.map(cloth => json.encode(cloth)) == [cloths[0], cloths[4], cloths[5]]
  expect farm.skeins.is_empty() and farm.worm(:bao).name.text() == "Bao IV"
}

test "a save is damaged if a cloth's name or meter is in it twice, or it names silk to come" {
  (other, expected) = each(
    (ribbon_text(2, 1, 601, 901), true),
    (ribbon_text(1, 1, 601, 901), false),
    (ribbon_text(2, 1, 600, 901), false),
    (ribbon_text(2, 2, 601, 901), false),
  )
  cloths = "\"cloths\":[{ribbon_text(1, 1, 1, 301)},{other}]"
  text = json.encode(rescued_from(ribbon_text(1, 1, 1, 301)))
  expect is_read(text.replace("\"cloths\":[{ribbon_text(1, 1, 1, 301)}]", cloths)) == expected

  // Bao's cocoon is still on the frame here.
  expect not is_read(json.encode(busy_farm()).replace(`"cloths":[]`, cloths))
}

test "after a rescue, a lost cloth's meters and number aren't used again if a later one was kept" {
  woven = woven_farm()
  var farm = Farm.rescued(woven.skeins, cloths: woven.loom.cloths[1..])
  both = woven.skeins.map(skein => skein.spinner)
  farm.set_up(Plan { warp: both, weft: both })
  farm.throw_shuttle(75)
  cloth = farm.loom.cloths[1]
  expect cloth.name().text() == "Ribbon 3" and cloth.piece == woven.loom.work?.piece
}

test "a room takes back a loom only if it has unwound all the silk that's named in that" {
  woven = woven_farm()
  expect busy_farm().with_loom(woven.loom) == woven
  expect opening_farm().with_loom(woven.loom) is none and Farm().with_loom(woven.loom) is none
}

// The woven farm's save once Juno is cleared away, with these in place of her name.
fn with_cleared(names: Str) -> Text {
  var farm = woven_farm()
  farm.clear_away([Name { family: :juno }])
  json.encode(farm).replace(`"cleared":[{"family":"juno","generation":1}]`, "\"cleared\":[{names}]")
}

test "a cleared name that's spoiled, on the shelf or still to come is damage, and costs nothing" {
  juno = `{"family":"juno"}`
  other = each(`7`, `{"family":"mud"}`, `{"family":"miso"}`, `{"family":"bao"}`, `{"family":"pip"}`)
  (honest, damaged) = (with_cleared(juno), with_cleared("{other},{juno}"))
  expect is_read(honest) and not is_read(damaged)
  rescued = rescued_from(damaged)
  expect rescued == rescued_from(honest) and rescued.cleared == [Name { family: :juno }]
  expect rescued.skeins == woven_farm().skeins[1..] and is_read(json.encode(rescued))
}

test "a cleared skein's name is free again once a rescue has lost every cloth that had it" {
  rescued = rescued_from(with_cleared(`{"family":"juno"}`).replace("tabby", "tubby"))
  expect rescued.worm(:juno).name.text() == "Juno" and rescued.cleared.is_empty()
}
