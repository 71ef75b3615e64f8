// The room, on canvases. Each pane has a still one behind, and an animated one in front.
import browser
import ./art/caterpillar { Body }
import ./art/stand
import ./art/mulberry
import ./art/brush { Pane, Pen, start_drawing }
import ./art/room { stand_pane, tree_pane }
import ./art/leaf { draw_flying_leaf, draw_loose_leaf }
import ./art/twigs { draw_take_down_mark }
import ./feeding
import ./hand
import ./keeper
import ./painting { Painting }

pub view TreePane() {
  live leaves = keeper.farm.tree.leaf_count().with_noun("leaf", "leaves")

  <Touchable class="tree-pane">
    <StillCanvas pane={tree_pane}/>
    <canvas
      id="tree"
      role="img"
      aria-label="A mulberry tree with {@leaves}"
      on.mount={await animate_tree(element)}
    ></canvas>
    <p class="leaf-count">{@leaves}</p>
  </Touchable>
}

pub view StandPane() {
  <Touchable class="stand-pane">
    <StillCanvas pane={stand_pane}/>
    <canvas
      id="stand"
      role="img"
      aria-label="The tray of silkworms, and the spinning frame behind it"
      on.mount={await animate_stand(element)}
    ></canvas>
  </Touchable>
}

view Touchable(children: view(), ...div) {
  <div
    class="pane"
    class.pointing={hand.target is not :cloth | :nothing}
    class.drawing={hand.target == :cloth or hand.new_twig is not none}
    class.carrying={hand.carried_leaf is not none}
    on.pointerdown={hand.down(event)}
    on.pointermove={hand.move(event)}
    on.pointerup={hand.up(event)}
    on.pointerleave={hand.leave()}
    on.pointercancel={hand.cancel()}
    ...
  >
    children()
  </div>
}

view StillCanvas(pane: Pane) {
  live on_frame = (keeper.farm.frame.twigs, keeper.farm.cocoons)

  <Painting
    class="still"
    aria-hidden="true"
    pane={pane}
    subject={@on_frame}
    on.paint={paint_room(value)}
  />
}

fn paint_room(pen: Pen) {
  room.draw_wall_and_table(pen)
  room.draw_window(pen)
  room.draw_frame(pen)
  room.draw_tray(pen)
  stand.draw_still_things(pen, keeper.farm)
}

fn animate_tree(canvas: HTMLCanvasElement) {
  loop {
    pen = start_drawing(canvas, tree_pane) else return
    lit = if hand.target is :leaf(stalk) { some(stalk) } else { none }
    mulberry.draw_tree(pen, keeper.farm.tree, keeper.seconds, lit: lit, carried: hand.carried_leaf)
    draw_loose_leaves(pen)
    _ = await Window.next_frame()
  }
}

fn animate_stand(canvas: HTMLCanvasElement) {
  var bodies = keeper.farm.worms.map(worm => Body.resting(worm))
  var last_drawn = keeper.seconds
  loop {
    now = keeper.seconds
    for i, worm in keeper.farm.worms { bodies[i].follow(worm, now, now - last_drawn) }
    last_drawn = now
    pen = start_drawing(canvas, stand_pane) else return
    stand.draw_corners(pen, keeper.farm, hand.new_twig)
    if hand.target is :twig(twig) { draw_take_down_mark(pen, twig) }
    stand.draw_living_things(pen, keeper.farm, bodies, feeding.flying, now)
    draw_loose_leaves(pen)
    _ = await Window.next_frame()
  }
}

// Both panes draw these, so that a leaf can pass from one to the other.
fn draw_loose_leaves(pen: Pen) {
  for one in feeding.flying { draw_flying_leaf(pen, one) }
  if hand.carried_leaf is not none and hand.pointer is some(at) {
    draw_loose_leaf(pen, at, feeding.dye, -0.5)
  }
}
