import ./art/brush { xy }
import ./art/seat { seats }
import ./art/tags { name_tags, unwind_tags }
import ./helpers/random_rooms { Cell, moments_on_the_frame, moments_on_the_tray, picture_of }
import ./rules/opening { opening_farm }

fn all_tags(farm: Farm, bodies: [Body], hanging: [Seat]) -> List<Tag> {
  frame_tags = unwind_tags(hanging)
  name_tags(farm.worms, bodies, frame_tags) + frame_tags
}

// Its middle, its two ends, and just inside its top and bottom.
fn spots_on(tag: Tag) -> List<Vector> {
  (x, y) = (tag.half().x - 1.0, tag.half().y - 1.0)
  [xy(0, 0), xy(-x, 0), xy(x, 0), xy(-x / 2.0, -y), xy(x / 2.0, y)].map(spot => tag.center + spot)
}

fn is_under(tags: [Tag], at: Vector) -> Bool {
  tags.any(tag => {
    (at.x - tag.center.x).abs() <= tag.half().x and (at.y - tag.center.y).abs() <= tag.half().y
  })
}

fn expect_tags_to_hit_their_owners(sight: Sight) {
  for i, tag in sight.tags {
    for spot in spots_on(tag) {
      if is_under(sight.tags[i + 1..], spot) { continue }
      expect sight.target_at(spot) == match tag.owner {
        :silkworm(family) => Target.silkworm(family)
        :cocoon(spinner) => Target.cocoon(spinner)
      }
    }
  }
}

// A cell at the edge of some silk could go either way, so this tries a sample of the rest.
fn expect_silk_to_open_its_own_cocoon(sight: Sight) {
  picture = picture_of(sight.seats)
  for cell, shown in picture {
    if (cell.column + 3 * cell.row) % 11 != 0 or is_under(sight.tags, cell.center()) { continue }
    is_inside = [(-1, -1), (-1, 1), (1, -1), (1, 1)].all(((x, y)) => {
      picture.get(Cell { column: cell.column + x, row: cell.row + y }) == shown
    })

    if not is_inside { continue }
    seat = sight.seats[shown]
    if seat.is_finished() {
      expect sight.target_at(cell.center()) == :cocoon(seat.cocoon.spinner)
    } else {
      expect sight.target_at(cell.center()) is :backing | :nothing
    }
  }
}

// Places that a silkworm is sure to be painted on. A pupa is inside its silk.
fn spots_of(worm: Silkworm, body: Body) -> List<Vector> {
  match worm.stage {
    :egg => [xy(0, 0), xy(-21, 0), xy(21, 0), xy(0, 12)].map(spot => place(worm.at) + spot)
    :moth => spots_on_moth(body)
    :pupa => []
    else => body.joints().flat_map(joint => [joint, joint + xy(0, 0.6 * body.radius)])
  }
}

fn spots_on_moth(body: Body) -> List<Vector> {
  [xy(0, 0), xy(-20, -5), xy(20, -5), xy(0, 18)].map(spot => body.head + spot)
}

// Where two of them meet it could be either, so this leaves out what's close to another, or to the
// moth that has just laid another's egg.
fn expect_silkworms_to_take_their_own_taps(sight: Sight) {
  picture = picture_of(sight.seats)
  for i, worm in sight.farm.worms {
    var others = List<Vector>()
    for j, other in sight.farm.worms {
      if j == i { continue }
      others.append(spots_of(other, sight.bodies[j]))
      if other.stage == :egg { others.append(spots_on_moth(sight.bodies[j])) }
    }

    for spot in spots_of(worm, sight.bodies[i]) {
      if is_under(sight.tags, spot) or others.any(other => (other - spot).length() < 30.0) {
        continue
      }

      target = sight.target_at(spot)
      if is_near_silk(picture, spot) {
        expect target is :cocoon(_) | :backing | :nothing or target == :silkworm(worm.name.family)
      } else if worm.stage == :moth {
        expect target is :backing | :nothing
      } else {
        expect target == :silkworm(worm.name.family)
      }
    }
  }
}

fn is_near_silk(picture: Map<Cell, Int>, at: Vector) -> Bool {
  cell = (at / 2.0).point()
  [(0, 0), (-2, -2), (-2, 2), (2, -2), (2, 2)].any(((x, y)) => {
    picture.has(Cell { column: cell.x + x, row: cell.y + y })
  })
}

test "a tap on the frame goes to the one whose tag or silk shows there, and no other" (seed: u32) {
  set_time_limit(120s)
  for farm in moments_on_the_frame(seed) {
    (bodies, hanging) = (farm.worms.map(worm => Body.resting(worm)), seats(farm))
    tags = all_tags(farm, bodies, hanging)
    sight = Sight { farm, bodies, seats: hanging, tags }
    expect_tags_to_hit_their_owners(sight)
    expect_silk_to_open_its_own_cocoon(sight)
  }
}

test "a tap on the tray's tags goes to the one that the top tag names" (seed: u32) {
  set_time_limit(120s)
  for (farm, bodies) in moments_on_the_tray(seed) {
    hanging = seats(farm)
    tags = all_tags(farm, bodies, hanging)
    expect_tags_to_hit_their_owners(Sight { farm, bodies, seats: hanging, tags })
  }
}

test "a tap on a silkworm goes to it, wherever it is, and a moth hides what's behind" (seed: u32) {
  set_time_limit(120s)
  for (farm, bodies) in moments_on_the_tray(seed) {
    hanging = seats(farm)
    tags = all_tags(farm, bodies, hanging)
    expect_silkworms_to_take_their_own_taps(Sight { farm, bodies, seats: hanging, tags })
  }
}

test "a tap that just misses a lone cocoon or its tag still opens it" {
  farm = opening_farm()
  (bodies, hanging) = (farm.worms.map(worm => Body.resting(worm)), seats(farm))
  tags = unwind_tags(hanging)
  sight = Sight { farm, bodies, seats: hanging, tags }
  for spot in [xy(650, 170), xy(650, 62)] {
    expect sight.target_at(spot) == :cocoon(Name { family: :juno })
  }

  expect sight.target_at(xy(650, 180)) == :backing
}

test "where two tags overlap, the one on top counts" {
  farm = opening_farm()
  bodies = farm.worms.map(worm => Body.resting(worm))
  tags = [(Family.pip, 600.0), (Family.bao, 620.0)].map(((family, x)) => {
    Tag { owner: :silkworm(family), text: family.label, center: xy(x, 400), is_prompt: false }
  })

  sight = Sight { farm, bodies, seats: [], tags }
  expect sight.target_at(xy(600, 400)) == :silkworm(:bao)
  expect sight.target_at(xy(580, 400)) == :silkworm(:pip)
}

// Another's tag, egg or caterpillar keeps its tap, and the bare room gives it up.
fn expect_favored_to_take_only_free_spots(sight: Sight, favored: Name) {
  for spot in sight.tags.flat_map(spots_on) {
    expect sight.target_at(spot, favored: favored) == sight.target_at(spot)
  }

  var drawn = List<Vector>()
  for i, worm in sight.farm.worms {
    drawn.append(spots_of(worm, sight.bodies[i]))
    for spot in spots_of(worm, sight.bodies[i]) {
      if worm.stage != :moth and sight.target_at(spot) == :silkworm(worm.name.family) {
        expect sight.target_at(spot, favored: favored) == :silkworm(worm.name.family)
      }
    }
  }

  for cell in 0..60 {
    spot = xy(F64(360 + cell % 10 * 60), F64(100 + cell / 10 * 100))
    is_taken = is_under(sight.tags, spot)
      or drawn.any(other => (other - spot).length() < 25.0)
      or sight.seats.any(seat => (seat.middle() - spot).length() < 120.0)
    if not is_taken {
      expect sight.target_at(spot, favored: favored) == :silkworm(favored.family)
    }
  }
}

test "a favored silkworm takes every tap but those on another" (seed: u32) {
  set_time_limit(120s)
  for i, (farm, bodies) in moments_on_the_tray(seed) {
    hanging = seats(farm)
    sight = Sight { farm, bodies, seats: hanging, tags: all_tags(farm, bodies, hanging) }
    expect_favored_to_take_only_free_spots(sight, farm.worms[i % 5].name)
  }
}

test "a favored silkworm takes a tap on its own silk or beside a cocoon, and none on another's" {
  farm = opening_farm()
  (bodies, hanging) = (farm.worms.map(worm => Body.resting(worm)), seats(farm))
  sight = Sight { farm, bodies, seats: hanging, tags: [] }
  (miso, juno_ii) = (farm.worm(:miso).name, farm.worm(:juno).name)
  (on_junos, beside_junos, on_misos) = (xy(650, 130), xy(650, 170), xy(445, 288))
  expect sight.target_at(on_junos, favored: juno_ii) == :cocoon(Name { family: :juno })
  expect sight.target_at(beside_junos, favored: juno_ii) == :silkworm(:juno)
  expect sight.target_at(on_misos, favored: juno_ii) == :backing
  expect sight.target_at(on_misos, favored: miso) == :silkworm(:miso)
}
