import ./family { Name }
import ./farm { Farm }
import ./opening { opening_farm }

// It has two skeins, a finished cocoon and one that's being spun.
fn busy_farm() -> Farm {
  var farm = opening_farm()
  for _ in 0..2 {
    farm.feed(:bao, farm.tree.first_leaf() else panic("there are 18"), :jade)
  }

  for _ in 0..10 {
    farm.feed(:tansy, farm.tree.first_leaf() else panic("there are 18"), :jade)
  }

  for _ in 0..2 { farm.add_kit(:cross) }
  while farm.cocoons.size < 3 or (farm.worm(:tansy).cocoon?.eights.size else 0) == 0 { farm.tick() }
  farm.unwind(Name { family: :juno }, 210)
  farm.unwind(Name { family: :miso }, 210)
  farm
}

test "whichever name or number before the shelf is spoiled, both skeins are read" {
  set_time_limit(120s)
  farm = busy_farm()
  text = json.encode(farm)
  for at in 0..text.size - json.encode(farm.skeins).size - 1 {
    if text[at] is not '0'..='9' | 'a'..='z' or text[at - 1] is '0'..='9' | 'a'..='z' { continue }
    var bytes = concat([text])
    bytes[at] = if text[at].is_digit() { '9' } else if text[at - 1] == '"' { 'q' } else { continue }
    expect readable_skeins(bytes.utf8_lossy()) == farm.skeins
  }
}

test "skeins are read beside any JSON, however odd" {
  skeins = busy_farm().skeins
  odd: Text =
    each("[".repeat(20_000) + "]".repeat(20_000), "9".repeat(400), `"\ud83d\u0000"`, `{"\ud83d":1}`)
  expect readable_skeins("\{\"tree\":{odd},\"skeins\":{json.encode(skeins)}}") == skeins
}

expect ["", "null", "7", "[]", `{"farm":`].all(text => readable_skeins(text).is_empty())
