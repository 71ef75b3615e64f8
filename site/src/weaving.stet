// The piece on the loom, and the ways to throw its shuttle.
import browser
import ./art/cloth { cloth_pane }
import ./art/shuttle { draw_loom }
import ./close_up
import ./cloths { Sources }
import ./frames { each_frame }
import ./grip { grip }
import ./keeper
import ./painting { Painting }
import ./planner
import ./rules/loom { Work }
import ./timekeeper
import ./upright { Upright }
import ./words

const seconds_to_weave = 8.0

// How far a drag has to go to be a throw, as a share of the picture's width.
const stroke_length = 0.25

// Where a stroke began, which way the last one threw, if there was one, and how far the shuttle has
// gone across, from 0 to 1.
data Stroke { from: F64, last_direction: F64 = 0.0, travel: F64 = 0.0 }

pub view Weaving(work: Work) {
  var is_weaving = false
  live shuttle = grip<Stroke>()
  live travel = @shuttle.held?.travel else 0.0

  // Another window may have put a different piece on the loom, which this one hasn't yet shown.
  fn throw(count: Size) {
    keeper.attempt(it => if it.loom.work?.piece == work.piece { it.throw_shuttle(count) })
    if keeper.farm.loom.cloths.last() is some(cloth) and cloth.piece == work.piece {
      close_up.look_at(:cloth(cloth.name()))
    }
  }

  // A stroke either way is one throw, however long it is, and the next has to come back.
  fn slide(event: PointerEvent) {
    stroke = @shuttle.held_by(event) else return
    reach = (event.x - stroke.from) / (event.width * stroke_length)
    if reach * stroke.last_direction > 0.0 {
      @shuttle.update(Stroke { from: event.x, last_direction: stroke.last_direction })
    } else if reach.abs() < 1.0 {
      @shuttle.update(Stroke { ..stroke, travel: reach.abs() })
    } else {
      @shuttle.update(Stroke { from: event.x, last_direction: reach })
      throw(1)
    }
  }

  // A slow frame weaves more rows, so that it's done in the same time.
  task weave_by_itself {
    run while @is_weaving and timekeeper.is_here

    rows = work.piece.kind.rows
    var rows_due = 0.0
    await each_frame(longest: 2000.0, milliseconds => {
      rows_due += milliseconds / 1000.0 / seconds_to_weave * F64(rows)
      count = rows_due.floor().to_int_clamped(0, rows)
      rows_due -= F64(count)
      if count > 0 { throw(count) }
    })
  }

  <Upright tabindex="-1" on.keydown.left.prevent={throw(1)} on.keydown.right.prevent={throw(1)}>
    <h2>"A {words.piece(work.piece)}"</h2>
    <Painting
      id="loom"
      role="img"
      aria-label="The loom and its shuttle"
      pane={cloth_pane}
      subject={(work.rows, @travel)}
      on.paint={draw_loom(value, work, @travel)}
      on.pointerdown={@shuttle.take_hold(event, Stroke { from: event.x, travel: @travel })}
      on.pointermove={slide(event)}
      on.pointerup={@shuttle.let_go(event)}
      on.pointercancel={@shuttle.let_go(event)}
    />
    <div class="details">
      <p class="progress" role="status" aria-busy={@is_weaving}>
        <strong>{words.progress(work)}</strong>
      </p>
      <p>"Drag the shuttle to and fro, or throw it with the left and right arrow keys."</p>
      <Sources piece={work.piece}/>
    </div>
    <footer>
      <button class="ghost" on.click={planner.unpick(work.piece)}>"Unpick it"</button>
      <button class="ghost" on.click={close_up.look_away()}>"Leave it for later"</button>
      <div class="row">
        <button on.click={@is_weaving = not @is_weaving}>
          if @is_weaving { "Stop weaving" } else { "Weave it for me" }
        </button>
        <button class="primary" autofocus on.click={throw(1)}>"Throw the shuttle"</button>
      </div>
    </footer>
  </Upright>
}
