// The room, on canvases. Each pane has a still one behind, and an animated one in front.
import browser
import ./art/mulberry
import ./art/brush { Pane, Pen, start_drawing }
import ./art/room { stand_pane, tree_pane }
import ./keeper

pub view TreePane() {
  live leaves = keeper.farm.tree.leaf_count().with_noun("leaf", "leaves")

  <div class="pane tree-pane">
    <canvas aria-hidden="true" on.mount={keep_painted(element, tree_pane)}></canvas>
    <canvas
      id="tree"
      role="img"
      aria-label="A mulberry tree with {@leaves}"
      on.mount={await animate_tree(element)}
    ></canvas>
    <p class="leaf-count">{@leaves}</p>
  </div>
}

pub view StandPane() {
  <div class="pane stand-pane">
    <canvas aria-hidden="true" on.mount={keep_painted(element, stand_pane)}></canvas>
  </div>
}

fn keep_painted(canvas: HTMLCanvasElement, pane: Pane) {
  ResizeObserver(_ => paint_room(start_drawing(canvas, pane) else return)).observe(canvas)
}

fn paint_room(pen: Pen) {
  room.draw_wall_and_table(pen)
  room.draw_window(pen)
  room.draw_frame(pen)
  room.draw_tray(pen)
}

fn animate_tree(canvas: HTMLCanvasElement) {
  loop {
    pen = start_drawing(canvas, tree_pane) else return
    mulberry.draw_tree(pen, keeper.farm.tree, keeper.seconds)
    _ = await Window.next_frame()
  }
}
