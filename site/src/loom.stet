// The dialog in which a piece is planned and woven, and then seen as a cloth.
import widgets/dialog
import ./art/cloth { cloth_pane, draw_backing, draw_piece }
import ./cloths { ClothCloseUp, Sources }
import ./keeper
import ./painting { Painting }
import ./planner { Planner }
import ./rules/loom { ClothName, Work }
import ./words

pub view LoomDialog(finished: ClothName?) {
  <dialog.Dialog
    class="close-up upright"
    aria-label={finished?.text() else "The loom"}
    on.close={keeper.look_away()}
  >
    if finished is some(name) {
      if keeper.loom.cloth_named(name) is some(cloth) { <ClothCloseUp cloth={cloth}/> }
    } else if keeper.loom.work is some(work) {
      <Weaving work={work}/>
    } else {
      <Planner/>
    }
  </dialog.Dialog>
}

view Weaving(work: Work) {
  <h2>"A {words.piece(work.piece)}"</h2>
  <Painting
    id="loom"
    role="img"
    aria-label="The loom"
    pane={cloth_pane}
    subject={work}
    on.paint={
      draw_backing(value)
      draw_piece(value, work.piece, work.rows)
    }
  />
  <div class="details">
    <p class="progress">{words.progress(work)}</p>
    <Sources piece={work.piece}/>
    <p><button class="small" on.click={planner.unpick(work.piece)}>"Unpick it"</button></p>
  </div>
  <footer>
    <button class="ghost" autofocus on.click={keeper.look_away()}>"Leave it for later"</button>
  </footer>
}
