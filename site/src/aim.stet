// What a tap would land on.
import ./art/brush { Vector, place }
import ./art/caterpillar { Body }
import ./art/moth { has_moth, is_on_moth }
import ./art/mulberry { stalk_at }
import ./art/room { is_on_tray }
import ./art/seat { Seat }
import ./art/silk { distance_to_silk, has_silk_at }
import ./art/tags { Tag, owner_at }
import ./art/tray { is_on_egg }
import ./rules/family { Family, Name }
import ./rules/farm { Farm }
import ./rules/frame
import ./rules/silkworm { Silkworm }
import ./rules/tree { Stalk }
import ./rules/twig { Twig }

// The backing is the bare frame, on which a drag puts up a twig.
pub type Target = leaf(Stalk) | silkworm(Family) | cocoon(Name) | twig(Twig) | backing | nothing

pub fn Target.silkworm_family(self) -> Family? {
  if self is :silkworm(family) { family } else { none }
}

// The room as it's drawn. The seats and the tags go from the back to the front.
pub data Sight { farm: read Farm, bodies: [Body], seats: [Seat], tags: [Tag] }

// What's drawn at the point comes first, and then what's only near it. A `favored` silkworm takes
// the tap wherever no other's tag, egg, caterpillar or silk is drawn.
pub fn Sight.target_at(self, at: Vector, favored: Name? = none) -> Target {
  if owner_at(@tags, at) is some(owner) {
    return match owner {
      :silkworm(family) => :silkworm(family)
      :cocoon(spinner) => :cocoon(spinner)
    }
  }

  // Silk that's still being spun can't be opened, but it hides what's behind it.
  in_reach = @seats.filter(seat => (seat.middle() - at).length() < 120.0)
  silk: read Seat? =
    in_reach.last_where(seat => has_silk_at(seat.cocoon, seat.surface, at - seat.corner()))
  if silk is some(seat) {
    if seat.cocoon.spinner == favored { return :silkworm(seat.cocoon.spinner.family) }
    return if seat.is_finished() { :cocoon(seat.cocoon.spinner) } else { background(at) }
  }

  creature = @creature_at(at)
  if favored is some(name) and creature is not some(:silkworm(_)) { return :silkworm(name.family) }
  if creature is some(target) { return target }
  if stalk_at(@farm.tree, at) is some(stalk) { return :leaf(stalk) }
  if is_on_tray(at) and @silkworm_near(at) is some(family) { return :silkworm(family) }
  if @cocoon_near(in_reach, at) is some(spinner) { return :cocoon(spinner) }
  if @farm.frame.twig_near(at.point()) is some(twig) { return :twig(twig) }
  background(at)
}

// A tap does nothing on either of these.
fn background(at: Vector) -> Target {
  if frame.contains(at.point()) { :backing } else { :nothing }
}

// The egg or caterpillar that's drawn at the point. A moth only hides what's behind it.
fn Sight.creature_at(self, at: Vector) -> Target? {
  for i, worm in reverse @farm.worms {
    body = @bodies[i]
    is_touched = match worm.stage {
      :egg => is_on_egg(worm, at)
      :pupa | :moth => false
      else => body.distance(at) <= body.radius
    }

    if is_touched { return :silkworm(worm.name.family) }
    if has_moth(worm) and is_on_moth(body.head, at) { return background(at) }
  }

  none
}

// The silkworm on the tray that has some part of itself nearest to this point.
fn Sight.silkworm_near(self, at: Vector) -> Family? {
  on_tray = @farm.worms.filter(worm => worm.cocoon is none or worm.stage == :climbing)
  nearest = try on_tray.min_by(worm => @distance(worm, at))
  if @distance(nearest, at) < 60.0 { nearest.name.family } else { none }
}

fn Sight.distance(self, worm: Silkworm, at: Vector) -> F64 {
  if worm.stage == :egg { return (place(worm.at) - at).length() }
  @bodies[Int(worm.name.family)].distance(at)
}

// The finished cocoon that a finger has just missed, or whose tag it has.
fn Sight.cocoon_near(self, seats: [Seat], at: Vector) -> Name? {
  missed = seats.filter(seat => seat.is_finished()).filter_map(seat => {
    spinner = seat.cocoon.spinner
    gap = distance_to_silk(seat.cocoon, seat.surface, at - seat.corner())
    is_near = gap < 4.0
      or (seat.middle() - at).length() < 44.0
      or @tags.any(tag => tag.owner == :cocoon(spinner) and (tag.center - at).length() < 30.0)
    if is_near { some((spinner, gap)) } else { none }
  })

  (nearest, _) = try missed.min_by(((_, gap)) => gap)
  nearest
}
