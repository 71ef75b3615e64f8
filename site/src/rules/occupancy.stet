// What hangs in each corner, as the farm's claims describe it. The page's code uses none of this.
import ./cocoon { Cocoon }
import ./corner { Corner, anchors_at, is_corner, squared_gap }
import ./point { Point }
import ./silkworm { Silkworm }
import ./twig { Twig }

// A corner holds at most two cocoons, and two only if one found room there beside another.
pub spec fn is_shared_fairly(at: Point, cocoons: [Cocoon], worms: [Silkworm]) -> Bool {
  cocoons_at(at, cocoons, worms) <= if latecomers_at(at, cocoons, worms) > 0 { 2 } else { 1 }
}

// The cocoons that hang here, finished or not.
pub spec fn cocoons_at(at: Point, cocoons: [Cocoon], worms: [Silkworm]) -> Int {
  cocoons.count(cocoon => cocoon.corner.at == at)
    + worms.count(worm => worm.cocoon?.corner.at == at)
}

// Those that have any silk, which a climber's hasn't. One that's partly unwound still has.
pub spec fn silk_at(at: Point, cocoons: [Cocoon], worms: [Silkworm]) -> Int {
  cocoons.count(cocoon => has_silk_at(cocoon, at))
    + worms.count(worm => worm.cocoon is some(cocoon) and has_silk_at(cocoon, at))
}

spec fn has_silk_at(cocoon: Cocoon, at: Point) -> Bool {
  cocoon.corner.at == at and cocoon.eights.size > 0
}

spec fn latecomers_at(at: Point, cocoons: [Cocoon], worms: [Silkworm]) -> Int {
  cocoons.count(cocoon => came_late(cocoon, at))
    + worms.count(worm => worm.cocoon is some(cocoon) and came_late(cocoon, at))
}

spec fn came_late(cocoon: Cocoon, at: Point) -> Bool {
  cocoon.corner.at == at and cocoon.corner.cocoons > 0
}

pub spec fn places_in_use(cocoons: [Cocoon], worms: [Silkworm]) -> [Point] {
  claim every at: Point {
    result.count(place => place == at) == cocoons_at(at, cocoons, worms)
  } by {
    count_living_cocoons(worms, at)
  }

  (cocoons + worms.filter_map(worm => worm.cocoon)).map(cocoon => cocoon.corner.at)
}

// The corner that each silkworm took between these two moments, if it took one.
pub spec fn corners_taken(before: [Silkworm], after: [Silkworm]) -> [Corner?] {
  range_list(0, min(before.size, after.size)).map(i => corner_taken(before[i], after[i]))
}

pub spec fn corner_taken(before: Silkworm, after: Silkworm) -> Corner? {
  if before.cocoon is none { after.cocoon?.corner } else { none }
}

// What a caterpillar has to choose from: the corners as they were when the tick began, less the
// anchors of those that have been `taken` since.
pub spec data Choices { twigs: [Twig], in_use: [Point], taken: [Corner?] }

pub spec fn Choices.has_room(self, at: Point) -> Bool {
  cocoons = @in_use.count(place => place == at) + @taken.count(corner => corner?.at == at)
  is_corner(at, @twigs, @in_use) and anchors_at(@twigs, at).size - 3 * cocoons >= 3
}

// It takes the nearest corner that has three anchors to spare, and waits only if there's none.
pub spec fn Choices.is_right_choice(self, choice: Corner?, from: Point) -> Bool {
  chosen = choice else return every at: Point { not @has_room(at) }
  @has_room(chosen.at) and chosen.anchors == anchors_at(@twigs, chosen.at) and every at: Point {
    not @has_room(at) or squared_gap(chosen.at, from) <= squared_gap(at, from)
  }
}

proof fn count_living_cocoons(worms: [Silkworm], at: Point) {
  claim worms.filter_map(worm => worm.cocoon).count(cocoon => cocoon.corner.at == at)
    == worms.count(worm => worm.cocoon?.corner.at == at)

  if not worms.is_empty() { count_living_cocoons(worms[..worms.size - 1], at) }
}
