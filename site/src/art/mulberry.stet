// The mulberry tree in its pot.
import browser
import ../rules/tree { Stalk, Tree, stalk_count }
import ./brush { Pen, Vector, blend, curve, dot, drawn_at, line, oval, stroke, toward, wobble, xy }
import ./leaf { draw_leaf, is_on_leaf, leaf_length, trace_leaf }

data Bough { from: Vector, via: Vector, to: Vector, width: F64 = 8.0 }

const trunk = Bough { from: xy(172, 520), via: xy(142, 400), to: xy(170, 236), width: 30.0 }

// Each has three stalks.
const boughs = [
  Bough { from: xy(158, 428), via: xy(112, 424), to: xy(66, 380) },
  Bough { from: xy(166, 264), via: xy(226, 240), to: xy(264, 168) },
  Bough { from: xy(158, 350), via: xy(104, 336), to: xy(62, 274) },
  Bough { from: xy(170, 240), via: xy(192, 170), to: xy(208, 98) },
  Bough { from: xy(157, 408), via: xy(222, 416), to: xy(272, 372) },
  Bough { from: xy(164, 282), via: xy(108, 250), to: xy(72, 178) },
  Bough { from: xy(159, 334), via: xy(226, 328), to: xy(276, 268) },
  Bough { from: xy(170, 240), via: xy(136, 180), to: xy(126, 104) },
]

fn Bough.along(self, share: F64) -> Vector {
  @from.mix(@via, share).mix(@via.mix(@to, share), share)
}

// Where a stalk joins its bough, and which way its leaf points.
fn stalk_pose(stalk: Int) -> (Vector, F64) {
  bough = boughs[stalk % boughs.size]
  (share, splay) = [(0.3, -0.6), (0.66, 0.85), (1.0, -0.1)][stalk / boughs.size]
  heading = (bough.along(share) - bough.along(share - 0.05)).angle()
  side = if bough.to.x < bough.from.x { -1.0 } else { 1.0 }
  (bough.along(share), heading + side * splay + 0.15 * wobble(stalk))
}

pub fn leaf_center(stalk: Int) -> Vector {
  (base, angle) = stalk_pose(stalk)
  base + toward(angle) * (leaf_length / 2.0)
}

// The stalk whose leaf shows at this point, or failing that, the nearest, whether or not it's bare.
pub fn stalk_at(tree: Tree, point: Vector) -> Stalk? {
  for stalk in reverse 0..stalk_count {
    (base, angle) = stalk_pose(stalk)
    if tree.has_leaf(stalk) and is_on_leaf((point - base).turned(-angle)) { return stalk }
  }

  stalks = List.filled_by(stalk_count, stalk => (stalk, (leaf_center(stalk) - point).length()))
  (stalk, distance) = try stalks.min_by(entry => entry.1)
  if distance < 32.0 { Stalk.of(stalk) } else { none }
}

pub fn draw_tree(pen: Pen, tree: Tree, seconds: F64, lit: Stalk? = none, carried: Stalk? = none) {
  draw_pot(pen)
  for bough in boughs { draw_bough(pen, bough) }
  draw_bough(pen, trunk)
  oval(pen, xy(172, 530), 44, 9, "#586b34")
  oval(pen, xy(160, 528), 20, 5, "#6f8440")
  for i, bough in boughs {
    if i % 3 != 1 { draw_berry(pen, bough.along(0.86), is_ripe: i % 2 == 0) }
  }

  for stalk in 0..stalk_count {
    if carried == stalk { continue }
    (base, angle) = stalk_pose(stalk)
    sway = 0.06 * (seconds * 1.1 + F64(stalk)).sin()

    // A bud stays small and pale, so that it's never mistaken for a leaf that can be picked.
    is_grown = tree.has_leaf(stalk)
    scale = if is_grown { 1.0 } else { 0.1 + 0.42 * tree.growth(stalk) }
    drawn_at(pen, base, angle: angle + sway, scale: scale, () => {
      draw_leaf(pen, tone: if is_grown { 0.16 * wobble(stalk + 7) } else { 0.42 })
      if is_grown and lit == stalk {
        trace_leaf(pen)
        stroke(pen, 2.5, "#fffbe8")
      }
    })
  }
}

fn draw_bough(pen: Pen, bough: Bough) {
  for (color, shift, share) in [("#5b3f2e", 0.0, 1.0), ("#7d5b41", -0.2, 0.35)] {
    for i in 0..14 {
      (start, end) = (F64(i) / 14.0, F64(i + 1) / 14.0)
      width = bough.width * (1.0 - 0.7 * start)
      offset = xy(width * shift, 0)
      line(pen, bough.along(start) + offset, bough.along(end) + offset, width * share, color)
    }
  }
}

fn draw_berry(pen: Pen, stem: Vector, is_ripe: Bool = true) {
  line(pen, stem, stem + xy(0, 9), 1.2, "#4d6b35")
  for i in 0..9 {
    center = stem + xy(F64(i % 3 - 1) * 3.0, 10.0 + F64(i / 3) * 4.2 + F64(i % 3 % 2) * 2.0)
    dot(pen, center, 2.8, if is_ripe { "#4a1f45" } else { "#b5344f" })
    dot(pen, center - xy(0.8, 0.8), 0.8, "#ffffff60")
  }
}

fn draw_pot(pen: Pen) {
  oval(pen, xy(176, 602), 78, 17, "#2a140a55")
  pen.begin_path()
  pen.move_to(92, 524)
  pen.bezier_curve_to(88, 580, 110, 610, 170, 610)
  pen.bezier_curve_to(230, 610, 252, 580, 248, 524)
  pen.fill_style = blend(pen, xy(90, 0), xy(250, 0), ["#6f9d95", "#a9cfc2", "#7aa89e", "#48706d"])
  pen.fill()
  curve(pen, xy(95, 556), xy(170, 596), xy(245, 556), 2, "#ffffff55")
  curve(pen, xy(98, 565), xy(170, 604), xy(242, 565), 1, "#ffffff55")
  oval(pen, xy(170, 524), 82, 23, "#bfddd0")
  oval(pen, xy(170, 524), 73, 17, "#3a281e")
}
