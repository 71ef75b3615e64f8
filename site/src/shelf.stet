// The finished skeins, in a row and close up.
import browser
import widgets/dialog
import ./art/hank { draw_hank, hank_pane }
import ./close_up { ShelvedFooter }
import ./focus
import ./keeper
import ./painting { Painting, save_picture }
import ./rules/stock { Stock, shares_of, used_up }
import ./rules/thread { length }
import ./stripe_bar { StripeBar }
import ./tiles { Tile, Tiles }
import ./words

live clearable = used_up(keeper.stock, keeper.loom)

// Another window may use up more skeins while this waits, or clear these and take the button.
action ask_to_clear() {
  skip if running

  names = copy @clearable
  is_agreed = await dialog.confirm(
    "{words.clear_away(names.size)}?",
    detail: "Cleared skeins can't be brought back. Your cloths stay just as they are.",
    accept: "Clear away",
    decline: "Keep them",
    is_destructive: true,
  )
  if is_agreed { keeper.attempt(it => it.clear_away(names)) }
  if is_agreed or @clearable.is_empty() { Window.focus("open-loom") }
}

pub view Shelf() {
  <section class="shelf" aria-label="Your skeins">
    <header>
      <div>
        if keeper.stock.is_empty() {
          <h2>"Your skeins"</h2>
          <p class="hint">"Unwind a cocoon, and its skein will lie here."</p>
        } else {
          <h2>"Your skeins " <small>{words.shelf_total(keeper.stock)}</small></h2>
        }
      </div>
      <div class="row">
        if keeper.loom.work is some(work) {
          <span class="on-loom">"A {words.piece(work.piece)}, {words.progress(work)}"</span>
        }
        <button id="open-loom" on.click={focus.open_close_up(event, :loom)}>"Open the loom"</button>
        if not @clearable.is_empty() {
          <button on.click={ask_to_clear()}>{words.clear_away(@clearable.size)}</button>
        }
      </div>
    </header>
    if keeper.is_unsaved {
      <p class="alert warning" role="alert">
        "This tab isn't saving the room. Before you close or reload it, save a picture of any skein "
        "or cloth that you want to keep."
      </p>
    }
    <Tiles plural="skeins" items={keeper.stock} at_a_time={10} name={it => it.skein.spinner.text()}>
      view tile(stock) {
        name = stock.skein.spinner.text()

        <Tile
          aria-label="Look at {name}'s skein"
          subject={:silk(stock.skein.spinner)}
          title={name}
          note={if stock.is_whole() { words.origin(stock.skein) } else { words.left(stock) }}
        >
          <Painting
            aria-hidden="true"
            pane={hank_pane}
            subject={stock}
            on.paint={draw_hank(value, stock)}
          />
        </Tile>
      }
    </Tiles>
  </section>
}

pub view SkeinCloseUp(stock: Stock) {
  skein = stock.skein
  name = skein.spinner.text()

  <h2>"{name}'s skein"</h2>
  <p>"One unbroken thread, spun in the family's {skein.spinner.family.pattern}."</p>
  <Painting
    id="hank"
    role="img"
    aria-label="A striped skein"
    pane={hank_pane}
    subject={stock}
    on.paint={draw_hank(value, stock, caption: "{name} · {words.origin(skein)}")}
  />
  <StripeBar
    class="unwound"
    title="Unwound"
    stripes={skein.stripes}
    full_length={length(skein.stripes)}
  />
  <ul class="legend" aria-hidden="true">
    for i, stripe in skein.stripes key i {
      <li><i style.background-color={stripe.dye.color}></i>{words.stripe(stripe)}</li>
    }
  </ul>
  if not stock.is_whole() { <Shares stock={stock}/> }
  <ShelvedFooter
    on.save_picture={await save_picture(document.element("canvas#hank"), "{name}'s skein")}
  />
}

// What went where, as a list, and as numbered marks that line up with the skein's stripes.
view Shares(stock: Stock) {
  shares = shares_of(stock.skein, keeper.loom)
  whole = F64(length(stock.skein.stripes))

  <div class="shares">
    <strong>{words.left(stock)}</strong>
    <div class="marks" aria-hidden="true">
      for i, share in shares key i {
        <b
          class.unused={share.place == :in_skein}
          style.width="{100.0 * F64(share.last - share.first + 1) / whole}%"
        >
          {i + 1}
        </b>
      }
    </div>
    <ol>
      for i, share in shares key i { <li>{words.share(share)}</li> }
    </ol>
  </div>
}
