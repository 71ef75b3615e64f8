// What the pointer does in the room. Nothing changes until it's let go, so a gesture that's
// interrupted leaves no trace.
import page
import ./aim { Sight, Target }
import ./art/brush { Pane, Vector, xy }
import ./art/room { stand_pane, tree_pane }
import ./art/tags { owner_at }
import ./bodies
import ./close_up
import ./feeding
import ./grip { grip }
import ./keeper
import ./rules/family { Family, Name }
import ./rules/frame
import ./rules/tree { Stalk }
import ./rules/twig { Twig }

// A press that strays by no more of the screen's pixels than this is a tap.
const tap_radius = 10.0

// A tap on a silkworm's tag may shrink it or move it. So it begins a run of taps, which lasts while
// each is within this time and `tap_radius` of the one before, and which favors that silkworm.
const longest_gap = 1s

data Run { silkworm: Name, last_on_screen: Vector }

data Press {
  start_on_screen: Vector,
  start: Vector,
  end: Vector,
  target: Target,
  favored: Name?,
  is_drag: Bool = false,
}

live press = grip<Press>(on.leave: @pointer = none)
var run: Run? = none
var pointer_on_screen = Vector {}

// Where the pointer is in the room, if it's there at all.
pub var pointer: Vector? = none

pub live target = if @press.held is none and @pointer is some(at) {
  target_at(at, favored: favored_at(at, @pointer_on_screen))
} else {
  Target.nothing
}

pub live carried_leaf: Stalk? = match @press.held {
  some(Press { target: :leaf(stalk), is_drag: true, .. }) if keeper.farm.tree.has_leaf(stalk) =>
    stalk
  else => none
}

// A finger on a leaf is there to carry it. Anywhere else on the tree, it scrolls the page.
pub live is_holding_leaf =
  @press.held?.target is some(:leaf(stalk)) and keeper.farm.tree.has_leaf(stalk)

// Whoever a tap would feed, or the leaf that's being carried.
pub live recipient: Family? = if @aimed_at is :silkworm(family) { family } else { none }

live aimed_at = if @carried_leaf is not none and @pointer is some(at) {
  target_at(at)
} else {
  @target
}

// The twig that a drag across the frame would put up.
pub live new_twig: Twig? = twig_being_drawn()

fn twig_being_drawn() -> Twig? {
  held = try @press.held
  if not held.is_drag or not frame.contains(held.start.point()) { return none }
  Twig { from: held.start.point(), to: frame.keep_inside(held.end.point()) }
}

fn target_at(at: Vector, favored: Name? = none) -> Target {
  tags = bodies.tray_tags + bodies.frame_tags
  sight = Sight { farm: keeper.farm, bodies: bodies.all, seats: bodies.hanging, tags }
  sight.target_at(at, favored: favored)
}

// The silkworm whose run a tap here would begin or go on with. Her egg doesn't inherit it.
fn favored_at(at: Vector, pixel: Vector) -> Name? {
  if owner_at(bodies.tray_tags + bodies.frame_tags, at) is some(:silkworm(family)) {
    return keeper.farm.worm(family).name
  }

  Run { silkworm, last_on_screen } = try @run
  is_near = (pixel - last_on_screen).length() <= tap_radius
  if is_near and keeper.farm.worm(silkworm.family).name == silkworm { silkworm } else { none }
}

action note_tap(tapped: Press) {
  restart if running

  @run = tapped.favored.map(silkworm => Run { silkworm, last_on_screen: tapped.start_on_screen })
  await sleep(longest_gap)
  @run = none
}

fn on_screen(event: PointerEvent) -> Vector { xy(event.client_x, event.client_y) }

// A leaf may be dragged from one pane to the other, however they're laid out.
fn locate(event: PointerEvent) -> Vector? {
  for pane in [stand_pane, tree_pane] {
    at = in_pane(pane, event)
    if 0.0 <= at.x - pane.left <= pane.width and 0.0 <= at.y <= pane.height { return at }
  }

  none
}

// Where the pointer is by one pane's measure, which goes on past its edges.
fn in_pane(pane: Pane, event: PointerEvent) -> Vector {
  box = page.rect(if pane == tree_pane { "#tree" } else { "#stand" })
    else panic("a pane is missing")
  xy(event.client_x - box.x, event.client_y - box.y) * (pane.width / box.width) + xy(pane.left, 0)
}

pub fn down(event: PointerEvent) {
  start = locate(event) else return
  favored = favored_at(start, on_screen(event))
  under = target_at(start, favored: favored)
  pressed = Press { start_on_screen: on_screen(event), start, end: start, target: under, favored }
  if @press.take_hold(event, pressed) { (@pointer, @pointer_on_screen) = (start, on_screen(event)) }
}

pub fn move(event: PointerEvent) {
  if @press.is_second_finger(event) { return }
  (@pointer, @pointer_on_screen) = (locate(event), on_screen(event))
  held = @press.held else return
  pane = if held.start.x < stand_pane.left { tree_pane } else { stand_pane }
  has_strayed = (on_screen(event) - held.start_on_screen).length() > tap_radius
  @press.update(Press { ..held, end: in_pane(pane, event), is_drag: held.is_drag or has_strayed })
}

pub fn up(event: PointerEvent) {
  if @press.is_second_finger(event) { return }
  move(event)
  drawn = twig_being_drawn()
  held = @press.held else return
  @press.let_go(event)
  if drawn is some(twig) {
    keeper.attempt(it => it.add_twig(twig.from, twig.to))
  } else if held.is_drag {
    drop(held.target)
  } else {
    tap(held.target)
    note_tap(held)
  }

  if event.touch { @pointer = none }
}

pub fn leave() {
  if @press.held is none { @pointer = none }
}

pub fn cancel() {
  @press.cancel()
  @pointer = none
}

fn tap(tapped: Target) {
  match tapped {
    :leaf(stalk) => feeding.feed_hungriest(stalk)
    :silkworm(family) => feeding.tend(family)
    :cocoon(spinner) => close_up.look_at(:silk(spinner))
    :twig(twig) => keeper.attempt(it => it.remove_twig(twig))
    :cloth | :nothing => {}
  }
}

fn drop(dragged: Target) {
  end = @pointer else return
  if dragged is :leaf(stalk) and target_at(end) is :silkworm(family) {
    feeding.feed(family, stalk, end)
  }
}
