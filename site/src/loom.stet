// The dialog in which a cloth is seen close up.
import widgets/dialog
import ./cloths { ClothCloseUp }
import ./keeper
import ./rules/loom { ClothName }

pub view LoomDialog(finished: ClothName) {
  <dialog.Dialog
    class="close-up upright"
    aria-label={finished.text()}
    on.close={keeper.look_away()}
  >
    if keeper.loom.cloth_named(finished) is some(cloth) { <ClothCloseUp cloth={cloth}/> }
  </dialog.Dialog>
}
