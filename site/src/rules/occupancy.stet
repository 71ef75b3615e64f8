// What hangs in each corner, as the farm's claims describe it. The page's code uses none of this.
import ./cocoon { Cocoon }
import ./point { Point }
import ./silkworm { Silkworm }

// A corner holds at most two cocoons, and two only if one found room there beside another.
pub spec fn is_shared_fairly(at: Point, cocoons: [Cocoon], worms: [Silkworm]) -> Bool {
  cocoons_at(at, cocoons, worms) <= if latecomers_at(at, cocoons, worms) > 0 { 2 } else { 1 }
}

// The cocoons that hang here, finished or not.
pub spec fn cocoons_at(at: Point, cocoons: [Cocoon], worms: [Silkworm]) -> Int {
  cocoons.count(cocoon => cocoon.corner.at == at)
    + worms.count(worm => worm.cocoon?.corner.at == at)
}

spec fn latecomers_at(at: Point, cocoons: [Cocoon], worms: [Silkworm]) -> Int {
  cocoons.count(cocoon => came_late(cocoon, at))
    + worms.count(worm => worm.cocoon is some(cocoon) and came_late(cocoon, at))
}

spec fn came_late(cocoon: Cocoon, at: Point) -> Bool {
  cocoon.corner.at == at and cocoon.corner.cocoons > 0
}

pub proof fn count_living_cocoons(worms: [Silkworm], at: Point) {
  claim worms.filter_map(worm => worm.cocoon).count(cocoon => cocoon.corner.at == at)
    == worms.count(worm => worm.cocoon?.corner.at == at)

  if not worms.is_empty() { count_living_cocoons(worms[..worms.size - 1], at) }
}
