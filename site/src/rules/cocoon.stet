// A cocoon is one strand, laid as a series of figure eights. A skein is that strand unwound.
import json { Json }
import ./corner { Corner }
import ./family { Name, inherited_meters }
import ./point { Point }
import ./thread { Dye, Stretch, meter_by_meter, stripes_of }

pub table Shape | label: Str {
  round         | "round cocoon"
  sheet         | "flat sheet"
  double        | "tangled double"
}

pub type Cocoon {
  pub readonly spinner: Name,
  // This is the corner as the caterpillar found it.
  pub readonly corner: Corner,
  pub readonly shape: Shape,
  // They come off in the order that they were spun.
  pub readonly eights: List<Stretch>,
  // How many of the eights are on the reel.
  pub readonly unwound: Size,
}
  claim @unwound <= @eights.size
  // It found three anchors that the cocoons before it had left free.
  claim @corner.anchors.size - 3 * @corner.cocoons >= 3

pub Cocoon is Json

pub data Skein { spinner: Name, shape: Shape, stripes: List<Stretch> }
pub Skein is Json

pub fn Cocoon.new(spinner: Name, corner: Corner) -> Cocoon {
  proved require corner.has_enough_anchors()
  claim result.shape == if corner.is_flat() { Shape.sheet } else { Shape.round }

  shape = if corner.is_flat() { Shape.sheet } else { Shape.round }
  Cocoon { spinner, corner, shape, eights: [], unwound: 0 }
}

// Lays the next eight of the spinner's pattern. It swings wider across a flat corner, and less
// far if the meal that it's made from was a lean one.
pub fn Cocoon.spin(edit self, dye: Dye, is_lean: Bool) {
  claim has_one_more_eight(old self, self, dye, is_lean)
  claim identical(self, Cocoon { ..old self, eights: @eights })

  swing = @spinner.family.swing_at(@eights.size) + (if @corner.is_flat() { 1 } else { 0 })
  @eights.push(Stretch { dye, meters: if is_lean { swing - 1 } else { swing } })
}

pub spec fn has_one_more_eight(before: Cocoon, after: Cocoon, dye: Dye, is_lean: Bool) -> Bool {
  index = before.eights.size
  meters = inherited_meters(before.spinner.family, index) + Int(before.corner.is_flat())
  after.eights.size == index + 1
    and before.eights.is_prefix_of(after.eights)
    and after.eights[index].dye == dye
    and after.eights[index].meters == meters - Int(is_lean)
}

// A climber's cocoon holds its anchors, but has no silk until its first eight.
pub fn Cocoon.is_silk_at(self, corner: Point) -> Bool {
  @corner.at == corner and not @eights.is_empty()
}

pub fn Cocoon.tangle(edit self) { @shape = :double }

// It's just as it was, except that it may have become a double.
pub spec fn is_same_silk(before: Cocoon, after: Cocoon) -> Bool {
  after.spinner == before.spinner
    and after.corner == before.corner
    and after.eights == before.eights
    and after.unwound == before.unwound
    and (after.shape == before.shape or after.shape == :double)
}

pub fn Cocoon.unwind(edit self, count: Size) {
  claim @unwound == min(old @unwound + count, @eights.size)
  claim identical(self, Cocoon { ..old self, unwound: @unwound })

  @unwound = min(@unwound + count, @eights.size)
}

// That many more eights are on the reel, and nothing else has changed.
pub spec fn is_unwound_further(before: Cocoon, after: Cocoon, count: Int) -> Bool {
  after.unwound == before.unwound + count
    and after.spinner == before.spinner
    and after.corner == before.corner
    and after.shape == before.shape
    and after.eights == before.eights
}

pub fn Cocoon.is_unwound(self) -> Bool { @unwound == @eights.size }

// What's on the reel so far.
pub fn Cocoon.skein(self) -> Skein {
  // The reel and the cocoon have the whole strand between them, at every moment.
  claim meter_by_meter(result.stripes) + meter_by_meter(@eights[@unwound..])
    == meter_by_meter(@eights)
  claim if @is_unwound() { is_same_thread(result, self) }

  Skein { spinner: @spinner, shape: @shape, stripes: stripes_of(@eights[..@unwound]) }
}

pub spec fn is_same_thread(skein: Skein, cocoon: Cocoon) -> Bool {
  skein.spinner == cocoon.spinner
    and skein.shape == cocoon.shape
    and skein.stripes.sum(stripe => stripe.meters) == cocoon.eights.sum(eight => eight.meters)
    and meter_by_meter(skein.stripes) == meter_by_meter(cocoon.eights)
}
