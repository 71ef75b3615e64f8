// The controls under the room.
import ./keeper
import ./rules/thread { Dye }

pub view Feeds() {
  <section class="tools feeds" aria-label="Color feeds">
    <h2>"Dip leaves in " <strong>{keeper.dye.label}</strong></h2>
    <div class="jars">
      for dye in Dye.all {
        <button
          class="plain jar"
          aria-label={dye.label}
          aria-pressed={keeper.dye == dye}
          data-tip={dye.label}
          style.background-color={dye.color}
          on.click={keeper.choose_dye(dye)}
        ></button>
      }
    </div>
  </section>
}
