// The room, on canvases. Each pane has a still one behind, and a moving one in front. Neither is
// painted unless something in it has changed, so a paused room costs nothing.
import browser
import ./art/brush { Pane, Pen }
import ./art/leaf { draw_flying_leaf, draw_loose_leaf }
import ./art/mulberry
import ./art/room { stand_pane, tree_pane }
import ./art/seat { Seat }
import ./art/stand
import ./art/tags { draw_tag }
import ./art/tray { draw_highlight }
import ./art/twigs { draw_take_down_mark }
import ./bodies
import ./clock
import ./feeding
import ./hand
import ./keeper
import ./painting { Painting }

live vacated = bodies.hanging.filter(seat => not seat.is_inhabited())
live on_frame = (keeper.farm.frame.twigs, @vacated)
live in_motion = (clock.seconds, feeding.flying, hand.hovered, hand.new_twig, @carried_at)
live carried_at = if hand.carried_leaf is none { none } else { hand.pointer?.in_room }

pub view TreePane() {
  live leaves = keeper.farm.tree.leaf_count().with_noun("leaf", "leaves")

  <Touchable class="tree-pane" pane={tree_pane}>
    <Painting
      id="tree"
      role="img"
      aria-label="A mulberry tree with {@leaves}"
      pane={tree_pane}
      subject={(@in_motion, keeper.farm.tree)}
      on.paint={paint_tree(value)}
    />
    <p class="leaf-count">{@leaves}</p>
  </Touchable>
}

pub view StandPane() {
  live inhabited = bodies.hanging.filter(seat => seat.is_inhabited())

  <Touchable class="stand-pane" pane={stand_pane}>
    <Painting
      id="stand"
      role="img"
      aria-label="The tray of silkworms, and the spinning frame behind it"
      pane={stand_pane}
      subject={(@in_motion, @on_frame, keeper.farm.worms)}
      on.paint={paint_stand(value)}
    />

    // Silk grows once a tick, which is less often than the silkworms under it move.
    <Painting
      class="fresh-silk"
      aria-hidden="true"
      pane={stand_pane}
      subject={(@inhabited, bodies.frame_tags)}
      on.paint={paint_front(value, @inhabited)}
    />
  </Touchable>
}

view Touchable(pane: Pane, children: view(), ...div) {
  <div
    class="pane"
    class.pointing={hand.hovered is not :backing | :nothing}
    class.drawing={hand.hovered == :backing or hand.new_twig is not none}
    class.carrying={hand.carried_leaf is not none}
    on.pointerdown={hand.down(event)}
    on.pointermove={hand.move(event)}
    on.pointerup={hand.up(event)}
    on.touchstart={if hand.is_holding_leaf { event.prevent_default() }}
    on.touchend={prevent_click(event.handle)}
    on.pointerleave={hand.leave()}
    on.pointercancel={hand.cancel()}
    ...
  >
    <Painting
      class="still"
      aria-hidden="true"
      pane={pane}
      subject={@on_frame}
      on.paint={paint_room(value, pane)}
    />
    children()
  </div>
}

// A tap is done as the finger lifts, and the browser would then click whatever it had put there. A
// touch that has scrolled the page has no click, and can't be canceled.
fn prevent_click(touch: EventHandle) {
  if browser.event_of(touch) is some(lift) and lift.cancelable { lift.prevent_default() }
}

fn paint_room(pen: Pen, pane: Pane) {
  room.draw_wall_and_table(pen)
  if pane == tree_pane { return room.draw_window(pen) }
  room.draw_frame(pen)
  room.draw_tray(pen)
  stand.draw_still_things(pen, keeper.farm.frame.twigs, @vacated)
}

fn paint_tree(pen: Pen) {
  lit = if hand.hovered is :leaf(stalk) { some(stalk) } else { none }
  mulberry.draw_tree(pen, keeper.farm.tree, clock.seconds, lit: lit, carried: hand.carried_leaf)
  paint_loose_leaves(pen)
}

fn paint_stand(pen: Pen) {
  bodies.catch_up()
  if hand.lit_silkworm is some(family) {
    draw_highlight(pen, keeper.farm.worm(family), bodies.all[Int(family)])
  }

  stand.draw_corners(pen, keeper.farm, hand.new_twig)
  if hand.hovered is :twig(twig) { draw_take_down_mark(pen, twig) }
  stand.draw_living_things(
    pen, keeper.farm, bodies.hanging, bodies.all, feeding.flying, clock.seconds,
  )
  for tag in bodies.tray_tags { draw_tag(pen, tag) }
  paint_loose_leaves(pen)
}

// The "Unwind" tags go over everything else, so that nothing hides one that a tap would land on.
fn paint_front(pen: Pen, inhabited: [Seat]) {
  for seat in inhabited { stand.draw_hanging(pen, seat) }
  for tag in bodies.frame_tags { draw_tag(pen, tag) }
}

// Both panes draw these, so that a leaf can pass from one to the other.
fn paint_loose_leaves(pen: Pen) {
  for one in feeding.flying { draw_flying_leaf(pen, one) }
  if @carried_at is some(at) { draw_loose_leaf(pen, at, feeding.dye, -0.5) }
}
