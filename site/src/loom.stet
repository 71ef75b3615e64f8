// The dialog in which a piece is planned and woven, and then seen as a cloth.
import json
import widgets/dialog
import ./close_up
import ./cloths { ClothCloseUp }
import ./keeper
import ./planner { Planner }
import ./rules/loom { ClothName }
import ./weaving { Weaving }

pub view LoomDialog(finished: ClothName?) {
  <dialog.Dialog
    class="close-up at-loom"
    aria-label={finished?.text() else "The loom"}
    on.close={close_up.look_away()}
  >
    if finished is some(name) {
      if keeper.loom.cloth_named(name) is some(cloth) { <ClothCloseUp cloth={cloth}/> }
    } else if keeper.loom.work is some(work) {
      <Weaving key={json.encode(work.piece)} work={work}/>
    } else {
      <Planner/>
    }
  </dialog.Dialog>
}
