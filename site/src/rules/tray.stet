// Where things are on the bamboo tray.
import ./family { Family }
import ./point { Point }

// Each family keeps to its own part of the tray.
pub table home(family: Family) -> Point {
  :miso  => Point { x: 462, y: 508 }
  :pip   => Point { x: 566, y: 550 }
  :juno  => Point { x: 650, y: 480 }
  :tansy => Point { x: 734, y: 550 }
  :bao   => Point { x: 838, y: 508 }
}

const leaf_offsets = [(30, -12), (-34, 14), (8, -26), (34, 16), (-36, -14), (-2, 24), (0, -2)]

// Where a silkworm's leaf is set down. Each is a short crawl from the one before.
pub fn leaf_place(family: Family, index: Size) -> Point {
  (dx, dy) = leaf_offsets[(index + 2 * Int(family)) % leaf_offsets.size]
  Point { x: home(family).x + dx, y: home(family).y + dy }
}

// Where the silkworm comes from to reach that leaf.
pub fn place_before(family: Family, index: Size) -> Point {
  if index == 0 { home(family) } else { leaf_place(family, index - 1) }
}
