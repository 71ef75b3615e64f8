// The dialog in which a cocoon is unwound.
import browser
import math { tau }
import widgets/dialog
import ./art/brush { shortest_turn, xy }
import ./art/wheel { draw_reeling, hub, reel_pane }
import ./close_up
import ./frames { each_frame }
import ./grip { grip }
import ./keeper
import ./painting { Painting }
import ./rules/cocoon { Cocoon }
import ./rules/family { Name }
import ./rules/thread { length, stripes_of }
import ./shelf { SkeinCloseUp }
import ./stripe_bar { StripeBar }
import ./timekeeper

const turns_per_second = 0.7

// A tangled double gives up its thread more slowly.
fn eights_per_turn(cocoon: Cocoon) -> F64 {
  if cocoon.shape == :double { 20.0 } else { 30.0 }
}

pub view ReelDialog(spinner: Name) {
  <dialog.Dialog
    class="close-up"
    aria-label="{spinner.text()}'s silk"
    on.close={close_up.look_away()}
  >
    if keeper.farm.cocoon_of(spinner) is some(cocoon) {
      <Reel cocoon={cocoon}/>
    } else if keeper.stock.first_where(it => it.skein.spinner == spinner) is some(stock) {
      <SkeinCloseUp stock={stock}/>
    }
  </dialog.Dialog>
}

view Reel(cocoon: Cocoon) {
  var turn = 0.0
  var eights_due = 0.0
  var is_winding = false

  // It remembers the direction from the hub to the pointer.
  live handle = grip<F64>()

  fn wind(angle: F64) {
    @turn += angle
    @eights_due += angle / tau * eights_per_turn(cocoon)
    count = @eights_due.floor().to_int_clamped(0, cocoon.eights.size)
    @eights_due -= F64(count)
    if count > 0 { keeper.attempt(it => it.unwind(cocoon.spinner, count)) }
  }

  // Circling either way winds thread on, since it can't go back on the cocoon.
  fn crank(event: PointerEvent) {
    before = @handle.held_by(event) else return
    now = direction_from_hub(event)
    @handle.update(now)
    wind(shortest_turn(now - before).abs())
  }

  task wind_by_itself {
    run while @is_winding and timekeeper.is_here

    await each_frame(longest: 250.0, milliseconds => {
      wind(milliseconds / 1000.0 * turns_per_second * tau)
    })
  }

  spun = length(cocoon.eights)

  <h2>"{cocoon.spinner.text()}'s {cocoon.shape.label}"</h2>
  <p>"The moth left without breaking the strand. Drag round and round the reel to draw it out."</p>
  <Painting
    id="reel"
    role="img"
    aria-label="A cocoon and a reel"
    pane={reel_pane}
    subject={(@turn, cocoon.unwound)}
    on.paint={draw_reeling(value, cocoon, @turn)}
    on.pointerdown={@handle.take_hold(event, direction_from_hub(event))}
    on.pointermove={crank(event)}
    on.pointerup={@handle.let_go(event)}
    on.pointercancel={@handle.let_go(event)}
  />
  <StripeBar class="spun" title="Spun" stripes={stripes_of(cocoon.eights)} full_length={spun}/>
  <StripeBar class="unwound" title="Unwound" stripes={cocoon.skein().stripes} full_length={spun}/>
  <footer>
    <button class="ghost" on.click={close_up.look_away()}>"Leave it for later"</button>
    <button class="primary" autofocus on.click={@is_winding = not @is_winding}>
      if @is_winding { "Stop winding" } else { "Wind it for me" }
    </button>
  </footer>
}

fn direction_from_hub(event: PointerEvent) -> F64 {
  at = xy(event.x, event.y) * (reel_pane.width / event.width)
  (at - hub).angle()
}
