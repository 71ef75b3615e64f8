// The frame behind the tray, where twigs are put up for spinning.
import json { Json }
import ./cocoon { Cocoon }
import ./corner { reach, spare_twigs_move_no_anchor }
import ./point { Point }
import ./refusal { Refusal }
import ./twig { Twig }

pub const left = 384
pub const right = 916
pub const top = 50
pub const bottom = 368

const most_twigs = 24
const shortest_twig = 50.0

// The ready-made corners. They make a round cocoon, a flat sheet, and room for a double.
pub table Kit | label: Str {
  cross       | "Wide cross"
  fork        | "Narrow cross"
  star        | "Star"
}

// The directions of a kit's twigs, in degrees.
pub table angles(kit: Kit) -> List<F64> {
  :cross => [48.0, 136.0]
  :fork  => [-24.0, 14.0]
  :star  => [24.0, 86.0, 146.0]
}

const kit_arm = 74.0
const kit_places = [(650, 130), (474, 288), (826, 288), (474, 130), (826, 130), (650, 288)]

pub type Frame { pub readonly twigs: List<Twig> = [] }
pub Frame is Json

pub fn Frame.new() -> Frame { Frame {} }

pub fn contains(point: Point) -> Bool { point == keep_inside(point) }

pub fn keep_inside(point: Point) -> Point {
  Point { x: point.x.clamp(left, right), y: point.y.clamp(top, bottom) }
}

pub fn Frame.add(edit self, from: Point, to: Point) {
  twig = Twig { from: keep_inside(from), to: keep_inside(to) }
  if twig.length() < shortest_twig { fail Refusal.twig_too_short }
  if @twigs.size >= most_twigs { fail Refusal.out_of_twigs }
  @twigs.push(twig)
}

// Puts a kit up in the first clear place.
pub fn Frame.add_kit(edit self, kit: Kit) {
  if @twigs.size + angles(kit).size > most_twigs { fail Refusal.out_of_twigs }
  places = kit_places.map(((x, y)) => Point { x, y })
  center = places.first_where(place => @is_clear(place)) else fail Refusal.no_clear_space
  for degrees in angles(kit) {
    (dx, dy) = (kit_arm * degrees.to_radians().cos(), kit_arm * degrees.to_radians().sin())
    (x, y) = (F64(center.x), F64(center.y))
    @twigs.push(Twig {
      from: Point.nearest_to(x - dx, y - dy),
      to: Point.nearest_to(x + dx, y + dy),
    })
  }
}

fn Frame.is_clear(self, place: Point) -> Bool { @twigs.all(twig => twig.distance(place) > kit_arm) }

// The twig that a finger at this point would touch.
pub fn Frame.twig_near(self, point: Point) -> Twig? {
  @twigs.filter(twig => twig.distance(point) <= 10.0).min_by(twig => twig.distance(point))
}

pub fn Frame.remove(edit self, twig: Twig, cocoons: [Cocoon]) {
  claim fails == is_needed(twig, cocoons)
  claim @twigs == if fails { old @twigs } else { (old @twigs).filter(other => other != twig) }
  claim keeps_anchors(cocoons, old @twigs, @twigs)

  if holds_silk(twig, cocoons) { fail Refusal.holds_silk }
  prove every cocoon in cocoons {
    if cocoon.corner.is_standing(@twigs) {
      cocoon.corner.is_standing(@twigs.filter(other => other != twig))
    }
  } by {
    spare_twigs_move_no_anchor(cocoon.corner, @twigs, other => other != twig)
  }

  @twigs.retain(other => other != twig)
}

pub fn Frame.remove_spare(edit self, cocoons: [Cocoon]) {
  claim @twigs == (old @twigs).filter(twig => is_needed(twig, cocoons))
  claim keeps_anchors(cocoons, old @twigs, @twigs)

  prove every cocoon in cocoons {
    if cocoon.corner.is_standing(@twigs) {
      cocoon.corner.is_standing(@twigs.filter(twig => is_needed(twig, cocoons)))
    }
  } by {
    spare_twigs_move_no_anchor(cocoon.corner, @twigs, twig => is_needed(twig, cocoons))
  }

  // The code's test and the claim's pick out the same twigs.
  proof filter_same(@twigs, twig => holds_silk(twig, cocoons), twig => is_needed(twig, cocoons))
  @twigs.retain(twig => holds_silk(twig, cocoons))
}

spec fn keeps_anchors(cocoons: [Cocoon], before: [Twig], after: [Twig]) -> Bool {
  every cocoon in cocoons {
    not cocoon.corner.is_standing(before) or cocoon.corner.is_standing(after)
  }
}

pub spec fn is_needed(twig: Twig, cocoons: [Cocoon]) -> Bool {
  any cocoon in cocoons { cocoon.corner.hangs_on(twig) }
}

pub fn holds_silk(twig: Twig, cocoons: [Cocoon]) -> Bool {
  claim result == is_needed(twig, cocoons)

  cocoons.any(cocoon => {
    twig.points_on_circle(cocoon.corner.at, reach).any(point => cocoon.corner.anchors.has(point))
  })
}
