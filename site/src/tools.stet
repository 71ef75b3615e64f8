// The controls under the room.
import ./feeding
import ./rules/thread { Dye }

pub view Feeds() {
  <section class="tools feeds" aria-label="Color feeds">
    <h2>"Dip leaves in " <strong>{feeding.dye.label}</strong></h2>
    <div class="jars">
      for dye in Dye.all {
        <button
          class="plain jar"
          aria-label={dye.label}
          aria-pressed={feeding.dye == dye}
          data-tip={dye.label}
          style.background-color={dye.color}
          on.click={feeding.choose_dye(dye)}
        ></button>
      }
    </div>
  </section>
}
