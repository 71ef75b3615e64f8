// What the pointer does in the room. Nothing changes until it's let go, so a gesture that's
// interrupted leaves no trace.
import page
import ./aim { Sight, Target }
import ./art/brush { Pane, Vector, xy }
import ./art/room { stand_pane, tree_pane }
import ./bodies
import ./close_up
import ./feeding
import ./grip { grip }
import ./keeper
import ./rules/family { Family, Name }
import ./rules/frame
import ./rules/tree { Stalk }
import ./rules/twig { Twig }
import ./taps { Spot }

// The target and the favored silkworm are as they were when it began.
data Press { start: Spot, end: Vector, target: Target, favored: Name?, is_drag: Bool = false }

live press = grip<Press>(on.leave: @pointer = none)

// Where the pointer is, if it's over the room at all.
pub var pointer: Spot? = none

// What a tap would land on. It's nothing while the pointer is pressed.
pub live hovered = if @press.held is none and @pointer is some(spot) {
  target_at(spot, favored: taps.favored_at(spot))
} else {
  Target.nothing
}

pub live carried_leaf: Stalk? = match @press.held {
  some(Press { target: :leaf(stalk), is_drag: true, .. }) if keeper.farm.tree.has_leaf(stalk) =>
    stalk
  else => none
}

// A finger on a leaf is there to carry it. Anywhere else on the tree, it scrolls the page.
pub live is_holding_leaf =
  @press.held?.target is some(:leaf(stalk)) and keeper.farm.tree.has_leaf(stalk)

// Whoever the carried leaf would be dropped on, or else a tap would go to.
pub live lit_silkworm = if @carried_leaf is not none and @pointer is some(spot) {
  target_at(spot).silkworm_family()
} else {
  @hovered.silkworm_family()
}

// The twig that a drag across the frame would put up.
pub live new_twig: Twig? = twig_being_drawn()

fn twig_being_drawn() -> Twig? {
  held = try @press.held
  if not held.is_drag or not frame.contains(held.start.in_room.point()) { return none }
  Twig { from: held.start.in_room.point(), to: frame.keep_inside(held.end.point()) }
}

fn target_at(spot: Spot, favored: Name? = none) -> Target {
  sight = Sight { farm: keeper.farm, bodies: bodies.all, seats: bodies.hanging, tags: bodies.tags }
  sight.target_at(spot.in_room, favored: favored)
}

fn on_screen(event: PointerEvent) -> Vector { xy(event.client_x, event.client_y) }

// A leaf may be dragged from one pane to the other, however they're laid out.
fn locate(event: PointerEvent) -> Spot? {
  for pane in [stand_pane, tree_pane] {
    at = in_pane(pane, event)
    if 0.0 <= at.x - pane.left <= pane.width and 0.0 <= at.y <= pane.height {
      return Spot { in_room: at, on_screen: on_screen(event) }
    }
  }

  none
}

// Where the pointer is by one pane's measure, which goes on past its edges.
fn in_pane(pane: Pane, event: PointerEvent) -> Vector {
  box = page.rect(if pane == tree_pane { "#tree" } else { "#stand" })
    else panic("a pane is missing")
  xy(event.client_x - box.x, event.client_y - box.y) * (pane.width / box.width) + xy(pane.left, 0)
}

pub fn down(event: PointerEvent) {
  start = locate(event) else return
  favored = taps.favored_at(start)
  pressed = Press { start, end: start.in_room, target: target_at(start, favored: favored), favored }
  if @press.take_hold(event, pressed) { @pointer = start }
}

pub fn move(event: PointerEvent) {
  if @press.is_second_finger(event) { return }
  @pointer = locate(event)
  held = @press.held else return
  pane = if held.start.in_room.x < stand_pane.left { tree_pane } else { stand_pane }
  is_drag = held.is_drag or not held.start.is_near(on_screen(event))
  @press.update(Press { ..held, end: in_pane(pane, event), is_drag })
}

pub fn up(event: PointerEvent) {
  if @press.is_second_finger(event) { return }
  move(event)
  drawn = twig_being_drawn()
  held = @press.held else return
  @press.let_go(event)
  if drawn is some(twig) {
    keeper.attempt(it => it.add_twig(twig.from, twig.to))
  } else if held.is_drag {
    drop(held.target)
  } else {
    tap(held.target)
    taps.note_tap(held.start, held.favored)
  }

  if event.touch { @pointer = none }
}

pub fn leave() {
  if @press.held is none { @pointer = none }
}

pub fn cancel() {
  @press.cancel()
  @pointer = none
}

fn tap(tapped: Target) {
  match tapped {
    :leaf(stalk) => feeding.feed_hungriest(stalk)
    :silkworm(family) => feeding.tend(family)
    :cocoon(spinner) => close_up.look_at(:silk(spinner))
    :twig(twig) => keeper.attempt(it => it.remove_twig(twig))
    :backing | :nothing => {}
  }
}

fn drop(dragged: Target) {
  end = @pointer else return
  if dragged is :leaf(stalk) and target_at(end) is :silkworm(family) {
    feeding.feed(family, stalk, end.in_room)
  }
}
