// What lies on the tray: leaves and eggs.
import browser
import ../rules/silkworm { Silkworm }
import ../rules/tray { home, leaf_place, place_before }
import ./brush { Pen, Vector, dot, drawn_at, is_in_oval, oval, place, stroke, toward, wobble, xy }
import ./caterpillar { Body }
import ./leaf { draw_leaf, leaf_length }

const leaf_scale = 0.85
const egg_slip = xy(23, 14)

// The next leaf to be eaten is on top. The latest few may not have landed yet.
pub fn draw_leaves(pen: Pen, worm: Silkworm, in_flight: Int) {
  for index in reverse worm.eaten..worm.meals.size - in_flight {
    nibbled = if index == worm.eaten { worm.nibbled() } else { 0.0 }
    tip = place(leaf_place(worm.name.family, index))

    // A leaf lies along the tray with its tip toward the silkworm, which pulls it in as it eats.
    approach = tip - place(place_before(worm.name.family, index))
    angle = xy(-approach.x, -approach.y * 0.35).angle()
    stalk = tip - toward(angle) * (leaf_length * leaf_scale * (1.0 - nibbled))
    drawn_at(pen, stalk, angle: angle, scale: leaf_scale, () => {
      draw_leaf(pen, dye: worm.meals[index].dye, tone: 0.1 * wobble(index), nibbled: nibbled)
    })
  }
}

// An egg rocks on its slip of paper.
pub fn draw_egg(pen: Pen, worm: Silkworm, seconds: F64) {
  center = place(home(worm.name.family))
  oval(pen, center + xy(1, 2), egg_slip.x, egg_slip.y, "#2a180c30")
  oval(pen, center, egg_slip.x, egg_slip.y, "#fbf4e2")
  oval(pen, center + xy(1, 3), 7, 3, "#2a180c30")
  oval(pen, center - xy(0, 3), 6, 7.5, "#e9bd55", angle: 0.3 * (seconds * 4.0).sin())
  dot(pen, center - xy(2, 6), 1.6, "#fff6d8")
}

pub fn is_on_egg(worm: Silkworm, at: Vector) -> Bool {
  is_in_oval(place(home(worm.name.family)), egg_slip.x, egg_slip.y, at)
}

// A pool of light under the silkworm that the pointer has chosen.
pub fn draw_highlight(pen: Pen, worm: Silkworm, body: Body) {
  if worm.stage == :egg { return oval(pen, place(worm.at), 33, 23, "#fffbe880") }
  pen.begin_path()
  for joint in body.joints() { pen.line_to(joint.x, joint.y) }
  stroke(pen, 2.0 * body.radius + 20.0, "#fffbe880")
}
