// What a tap would land on.
import ./art/brush { Vector, place }
import ./art/caterpillar { Body }
import ./art/mulberry { stalk_at }
import ./art/room { is_on_tray }
import ./art/seat { Seat }
import ./art/tags { Tag }
import ./rules/family { Family, Name }
import ./rules/farm { Farm }
import ./rules/frame
import ./rules/silkworm { Silkworm }
import ./rules/tree { Stalk }
import ./rules/twig { Twig }

pub type Target = leaf(Stalk) | silkworm(Family) | cocoon(Name) | twig(Twig) | cloth | nothing

// The room as it's drawn. The seats and the tags go from the back to the front.
pub data Sight { farm: read Farm, bodies: [Body], seats: [Seat], tags: [Tag] }

pub fn Sight.target_at(self, at: Vector) -> Target {
  if stalk_at(@farm.tree, at) is some(stalk) { return :leaf(stalk) }
  if is_on_tray(at) and @silkworm_near(at) is some(family) { return :silkworm(family) }
  if @cocoon_near(at) is some(spinner) { return :cocoon(spinner) }
  if @farm.frame.twig_near(at.point()) is some(twig) { return :twig(twig) }
  if frame.contains(at.point()) { :cloth } else { :nothing }
}

// The silkworm on the tray that has some part of itself nearest to this point.
fn Sight.silkworm_near(self, at: Vector) -> Family? {
  on_tray = @farm.worms.filter(worm => worm.cocoon is none)
  nearest = try on_tray.min_by(worm => @distance(worm, at))
  if @distance(nearest, at) < 60.0 { nearest.name.family } else { none }
}

fn Sight.distance(self, worm: Silkworm, at: Vector) -> F64 {
  if worm.stage == :egg { return (place(worm.at) - at).length() }
  @bodies[Int(worm.name.family)].distance(at)
}

fn Sight.cocoon_near(self, at: Vector) -> Name? {
  finished = @seats.filter(seat => seat.is_finished())
  nearest = try finished.min_by(seat => (seat.middle() - at).length())
  is_on_tag = @tags.any(tag => {
    tag.owner == :cocoon(nearest.cocoon.spinner) and (tag.center - at).length() < 30.0
  })

  if is_on_tag or (nearest.middle() - at).length() < 44.0 { nearest.cocoon.spinner } else { none }
}
