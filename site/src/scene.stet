// The room, on canvases. Each pane has a still one behind, and an animated one in front.
import browser
import ./art/caterpillar { Body, draw_caterpillar }
import ./art/tray
import ./art/mulberry
import ./art/brush { Pane, Pen, start_drawing }
import ./art/room { stand_pane, tree_pane }
import ./keeper

pub view TreePane() {
  live leaves = keeper.farm.tree.leaf_count().with_noun("leaf", "leaves")

  <div class="pane tree-pane">
    <canvas aria-hidden="true" on.mount={keep_painted(element, tree_pane)}></canvas>
    <canvas
      id="tree"
      role="img"
      aria-label="A mulberry tree with {@leaves}"
      on.mount={await animate_tree(element)}
    ></canvas>
    <p class="leaf-count">{@leaves}</p>
  </div>
}

pub view StandPane() {
  <div class="pane stand-pane">
    <canvas aria-hidden="true" on.mount={keep_painted(element, stand_pane)}></canvas>
    <canvas
      id="stand"
      role="img"
      aria-label="The tray of silkworms, and the spinning frame behind it"
      on.mount={await animate_stand(element)}
    ></canvas>
  </div>
}

fn keep_painted(canvas: HTMLCanvasElement, pane: Pane) {
  ResizeObserver(_ => paint_room(start_drawing(canvas, pane) else return)).observe(canvas)
}

fn paint_room(pen: Pen) {
  room.draw_wall_and_table(pen)
  room.draw_window(pen)
  room.draw_frame(pen)
  room.draw_tray(pen)
}

fn animate_tree(canvas: HTMLCanvasElement) {
  loop {
    pen = start_drawing(canvas, tree_pane) else return
    mulberry.draw_tree(pen, keeper.farm.tree, keeper.seconds)
    _ = await Window.next_frame()
  }
}

fn animate_stand(canvas: HTMLCanvasElement) {
  var bodies = keeper.farm.worms.map(worm => Body.resting(worm))
  var last_drawn = keeper.seconds
  loop {
    for i, worm in keeper.farm.worms { bodies[i].follow(worm, keeper.seconds - last_drawn) }
    last_drawn = keeper.seconds
    draw_silkworms(start_drawing(canvas, stand_pane) else return, bodies)
    _ = await Window.next_frame()
  }
}

fn draw_silkworms(pen: Pen, bodies: [Body]) {
  worms = keeper.farm.worms
  for worm in worms { tray.draw_leaves(pen, worm) }
  for i, worm in worms {
    match worm.stage {
      :egg => tray.draw_egg(pen, worm, keeper.seconds)
      else => draw_caterpillar(pen, worm, bodies[i], keeper.seconds)
    }
  }

  for i, worm in worms { tray.draw_name_tag(pen, worm, bodies[i].head) }
}
