// Planning a piece. A plan belongs to its window, and isn't saved.
import icons { Icon }
import extra/sortable { Sortable }
import widgets/combobox { Combobox }
import ./art/cloth { cloth_pane, draw_cloth }
import ./close_up
import ./keeper
import ./painting { Painting }
import ./rules/cut { meters_in }
import ./rules/family { Name }
import ./rules/loom { Plan }
import ./rules/piece { Kind, Piece, Side, Weave }
import ./rules/stock { Stock, offers }
import ./stripe_bar { Stripes }
import ./upright { Upright }
import ./words

var plan = Plan {}

fn set_up() {
  chosen = copy @plan
  keeper.attempt(it => it.set_up(chosen))
  if keeper.farm.loom.work is not none { @plan = Plan { kind: chosen.kind, weave: chosen.weave } }
}

// The piece becomes the plan again, so that it's easy to change one thing about it.
pub fn unpick(piece: Piece) {
  @plan = Plan {
    kind: piece.kind,
    weave: piece.weave,
    warp: piece.warp.map(cut => cut.skein),
    weft: piece.weft.map(cut => cut.skein),
  }

  keeper.attempt(it => if it.loom.work?.piece == piece { it.unpick() })
}

pub view Planner() {
  live piece = keeper.farm.preview(@plan)
  live usable = keeper.stock.filter(stock => stock.left > 0).reversed()

  <Upright>
    <h2>"The loom"</h2>
    <Painting
      id="preview"
      role="img"
      aria-label="A preview of the {words.piece(@piece)}"
      pane={cloth_pane}
      subject={@piece}
      on.paint={draw_cloth(value, @piece, caption: words.preview(@piece))}
    />
    <div class="details">
      <div class="choices">
        <div class="segmented" role="group" aria-label="Piece">
          for kind in Kind.all {
            <button
              aria-pressed={@plan.kind == kind}
              autofocus={@plan.kind == kind}
              on.click={@plan.kind = kind}
            >
              {kind.label}
            </button>
          }
        </div>
        <div class="segmented" role="group" aria-label="Weave">
          for weave in Weave.all {
            <button aria-pressed={@plan.weave == weave} on.click={@plan.weave = weave}>
              {weave.label}
            </button>
          }
        </div>
      </div>
      <p class="needs">
        "A {@plan.kind.name} is {words.size(@plan.kind)}, and needs "
        "{words.meters(@plan.kind.meters())} each way."
      </p>
      if @usable.is_empty() {
        <p class="alert">
          "There's no silk to weave. Unwind a cocoon, and come back with its skein."
        </p>
      }
      <SkeinList side={:warp} names={edit @plan.warp} usable={@usable} piece={@piece}/>
      <SkeinList side={:weft} names={edit @plan.weft} usable={@usable} piece={@piece}/>
    </div>
    <footer>
      <button class="ghost" on.click={close_up.look_away()}>"Close"</button>
      <button class="primary" disabled={not @piece.has_its_silk()} on.click={set_up()}>
        "Set up the loom"
      </button>
    </footer>
  </Upright>
}

view SkeinList(side: Side, edit names: List<Name>, usable: List<Stock>, piece: Piece) {
  var typed = ""

  // Another window may have used up a skein since it was chosen.
  live chosen = @names.flat_map(name => usable.filter(stock => stock.skein.spinner == name))
  live offered = offers(usable.filter(stock => not @names.has(stock.skein.spinner)), @typed)

  // The warp takes its silk first, so the weft has only what that leaves.
  live taken_first = if side == :weft { piece.warp } else { [] }

  // A browser takes the field to be in view even when it's behind the loom's buttons. This isn't
  // done on focus, which would move the field from under a press before that became a click.
  fn show_field() { Window.scroll_into_view("add-to-{side.name}") }

  fn add(name: Name) {
    @names.push(name)
    @typed = ""
    show_field()
  }

  fn remove(name: Name) {
    @names.retain(other => other != name)
    Window.focus_match(if side == :warp { ".warp h3" } else { ".weft h3" }, 0)
  }

  <section class="side {side.name}">
    <header>
      <h3 tabindex="-1">{side.label}</h3>
      <p role="status" class.danger={piece.short_by(side) > 0}>{words.supply(piece, side)}</p>
    </header>
    <Sortable
      class.none-chosen={@chosen.is_empty()}
      items={@chosen}
      id={stock => stock.skein.spinner}
      name={stock => stock.skein.spinner.text()}
      label="Skeins for the {side.name}"
      on.move={value.apply(edit @names, name => name)}
    >
      view row(stock) {
        name = stock.skein.spinner
        given = meters_in(piece.cuts_of(side).filter(cut => cut.skein == name))
        spare = stock.after(@taken_first)

        <div class="chosen">
          <SkeinSummary
            stock={spare}
            note="gives {given.with_commas()} of {words.meters(spare.left)}"
          />
          <button
            class="ghost icon small"
            aria-label="Take {name.text()} out of the {side.name}"
            on.click={remove(name)}
          >
            <Icon name={icons.x}/>
          </button>
        </div>
      }
    </Sortable>
    <Combobox
      id="add-to-{side.name}"
      aria-label="Add a skein to the {side.name}"
      placeholder="Add a skein"
      text={@typed}
      options={@offered}
      mode={:auto_highlight}
      no_options="No skein with silk left has that name"
      on.click={show_field()}
      on.keyup={show_field()}
      on.input={@typed = value}
      on.pick={add(value.skein.spinner)}
    >
      view row(stock) {
        spare = stock.after(@taken_first)
        <SkeinSummary stock={spare} note="{words.meters(spare.left)} left"/>
      }
    </Combobox>
  </section>
}

view SkeinSummary(stock: Stock, note: Str) {
  <div class="summary">
    <strong>{stock.skein.spinner.text()}</strong>
    <small>{note}</small>
    <Stripes aria-hidden="true" stripes={stock.stripes_left()} full_length={stock.left}/>
  </div>
}
