// The piece on the loom, and the ways to throw its shuttle.
import browser
import ./art/cloth { cloth_pane }
import ./art/shuttle { draw_loom }
import ./close_up
import ./cloths { Sources }
import ./frames { each_frame }
import ./keeper
import ./painting { Painting }
import ./planner
import ./rules/loom { Work }
import ./timekeeper
import ./upright { Upright }
import ./words

const seconds_to_weave = 8.0

// How far a drag has to go to be a throw, as a share of the picture's width.
const stroke_length = 0.25

// The pointer that has the shuttle, where its stroke began, and which way it last threw, if it has.
data Grip { pointer_id: Int, from: F64, last_direction: F64 = 0.0 }

pub view Weaving(work: Work) {
  var is_weaving = false
  var grip: Grip? = none
  var travel = 0.0

  // Another window may have put a different piece on the loom, which this one hasn't yet shown.
  fn throw(count: Size) {
    keeper.attempt(it => if it.loom.work?.piece == work.piece { it.throw_shuttle(count) })
    if keeper.farm.loom.cloths.last() is some(cloth) and cloth.piece == work.piece {
      close_up.look_at(:cloth(cloth.name()))
    }
  }

  fn take_hold(event: PointerEvent) {
    is_second_finger = @grip is some(held) and held.pointer_id != event.id
    if event.button == 0 and not is_second_finger {
      @grip = Grip { pointer_id: event.id, from: event.x }
    }
  }

  // A stroke either way is one throw, however long it is, and the next has to come back.
  fn slide(event: PointerEvent) {
    held = @grip else return
    if held.pointer_id != event.id { return }
    stroke = (event.x - held.from) / (event.width * stroke_length)
    if stroke * held.last_direction > 0.0 {
      (@grip, @travel) = (Grip { ..held, from: event.x }, 0.0)
    } else if stroke.abs() < 1.0 {
      @travel = stroke.abs()
    } else {
      (@grip, @travel) = (Grip { ..held, from: event.x, last_direction: stroke }, 0.0)
      throw(1)
    }
  }

  fn let_go(event: PointerEvent) {
    if @grip?.pointer_id == event.id { (@grip, @travel) = (none, 0.0) }
  }

  // A button that's let go in another window is never reported.
  task let_go_on_leaving {
    loop {
      await Window.wait_for(["blur"])
      (@grip, @travel) = (none, 0.0)
    }
  }

  // A slow frame weaves more rows, so that it's done in the same time.
  task weave_by_itself {
    run while @is_weaving and timekeeper.is_here

    rows = work.piece.kind.rows
    var rows_due = 0.0
    await each_frame(longest: 2000.0, milliseconds => {
      rows_due += milliseconds / 1000.0 / seconds_to_weave * F64(rows)
      count = rows_due.floor().to_int_clamped(0, rows)
      rows_due -= F64(count)
      if count > 0 { throw(count) }
    })
  }

  <Upright tabindex="-1" on.keydown.left.prevent={throw(1)} on.keydown.right.prevent={throw(1)}>
    <h2>"A {words.piece(work.piece)}"</h2>
    <Painting
      id="loom"
      role="img"
      aria-label="The loom and its shuttle"
      pane={cloth_pane}
      subject={(work.rows, @travel)}
      on.paint={draw_loom(value, work, @travel)}
      on.pointerdown={take_hold(event)}
      on.pointermove={slide(event)}
      on.pointerup={let_go(event)}
      on.pointercancel={let_go(event)}
    />
    <div class="details">
      <p class="progress" role="status" aria-busy={@is_weaving}>
        <strong>{words.progress(work)}</strong>
      </p>
      <p>"Drag the shuttle to and fro, or throw it with the left and right arrow keys."</p>
      <Sources piece={work.piece}/>
    </div>
    <footer>
      <button class="ghost" on.click={planner.unpick(work.piece)}>"Unpick it"</button>
      <button class="ghost" on.click={close_up.look_away()}>"Leave it for later"</button>
      <div class="row">
        <button on.click={@is_weaving = not @is_weaving}>
          if @is_weaving { "Stop weaving" } else { "Weave it for me" }
        </button>
        <button class="primary" autofocus on.click={throw(1)}>"Throw the shuttle"</button>
      </div>
    </footer>
  </Upright>
}
