// The controls under the room.
import ./feeding
import ./keeper
import ./rules/frame { Kit }
import ./rules/thread { Dye }
import ./words

pub view Feeds() {
  <section class="tools feeds" aria-label="Color feeds">
    <h2>"Dip leaves in " <strong>{feeding.dye.label}</strong></h2>
    <div class="jars">
      for dye in Dye.all {
        <button
          class="plain jar"
          aria-label={dye.label}
          aria-pressed={feeding.dye == dye}
          data-tip={dye.label}
          style.background-color={dye.color}
          on.click={feeding.choose_dye(dye)}
        ></button>
      }
    </div>
    <p>"Tap a leaf for the hungriest, or drag it to anyone."</p>
  </section>
}

pub view TwigTools() {
  <section class="tools twigs" aria-label="Twigs">
    <h2>"Build with twigs. " <strong>{words.free_corners(keeper.farm.corners())}</strong></h2>
    <div class="kits">
      for kit in Kit.all {
        <button on.click={keeper.attempt(it => it.add_kit(kit))}>
          <svg viewBox="-10 -10 20 20" aria-hidden="true">
            for i, degrees in frame.angles(kit) key i {
              <line x1="-9" x2="9" transform="rotate({degrees})"/>
            }
          </svg>
          {kit.label}
        </button>
      }
      <button class="ghost" on.click={keeper.attempt(it => it.remove_spare_twigs())}>
        "Clear spare twigs"
      </button>
    </div>
    <p>"Or drag on the blue cloth to cross your own. Tap a twig to take it down."</p>
  </section>
}
