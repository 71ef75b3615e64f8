// The finished cloths, on the shelf and close up.
import browser
import ./art/cloth { cloth_pane, draw_cloth, new_sheet }
import ./art/brush { xy }
import ./close_up
import ./focus
import ./keeper
import ./painting { Painting, save_picture }
import ./rules/loom { Cloth }
import ./rules/piece { Piece, Side }
import ./upright { Upright }
import ./words

// A cloth takes a while to paint, as a hank does.
const cloths_at_a_time = 6

pub view Cloths() {
  var shown = cloths_at_a_time
  live cloths = keeper.loom.cloths
  live newest = @cloths[max(@cloths.size - @shown, 0)..].reversed()

  // The button goes with its last press, and hands the focus to the first cloth that it has shown.
  fn show_older() {
    first = @shown
    @shown += cloths_at_a_time
    if @cloths.size <= @shown { Window.focus_match(".cloths li button", first) }
  }

  <section class="cloths" aria-label="Your cloths">
    <h2>"Your cloths"</h2>
    <ul>
      for cloth in @newest key cloth.name().text() {
        <li>
          <button
            class="plain"
            aria-label="Look at {cloth.name().text()}"
            on.click={focus.open_close_up(event, :cloth(cloth.name()))}
          >
            <Painting
              aria-hidden="true"
              pane={cloth_pane}
              subject={cloth}
              on.paint={draw_cloth(value, cloth.piece)}
            />
            <strong>{cloth.name().text()}</strong>
            <span>{cloth.piece.weave.label}</span>
          </button>
        </li>
      }
    </ul>
    if @cloths.size > @shown {
      <p><button on.click={show_older()}>"Show older cloths"</button></p>
    }
  </section>
}

pub view ClothCloseUp(cloth: Cloth) {
  <Upright>
    <h2>{cloth.name().text()}</h2>
    <Painting
      id="cloth"
      role="img"
      aria-label="A {words.piece(cloth.piece)}"
      pane={cloth_pane}
      subject={cloth}
      on.paint={draw_cloth(value, cloth.piece, caption: caption(cloth))}
    />
    <div class="details">
      <p>"A {words.piece(cloth.piece)}, {words.size(cloth.piece.kind)}."</p>
      <Sources piece={cloth.piece}/>
    </div>
    <footer>
      <button class="ghost" on.click={await save_large_picture(cloth)}>"Save a picture"</button>
      <button class="primary" autofocus on.click={close_up.look_away()}>
        "Put it on the shelf"
      </button>
    </footer>
  </Upright>
}

// Which meters of which skeins a piece has.
pub view Sources(piece: Piece) {
  for side in Side.all {
    <section class="sources {side.name}">
      <h3>{side.label}</h3>
      <ol>
        for i, cut in piece.cuts_of(side) key i {
          <li>
            <strong>"{cut.skein.text()}, meters {words.span(cut.first, cut.last)}"</strong>
            <span>{cut.colors.map(words.stripe).join(", ")}</span>
          </li>
        }
      </ol>
    </section>
  }
}

fn caption(cloth: Cloth) -> Text { "{cloth.name().text()} · {cloth.piece.weave.label}" }

// It's drawn afresh, so that every thread shows however small the screen is.
fn save_large_picture(cloth: Cloth) {
  scale = 3.0
  pen = new_sheet(xy(cloth_pane.width, cloth_pane.height) * scale, scale) else return
  draw_cloth(pen, cloth.piece, caption: caption(cloth))
  await save_picture(pen.canvas, cloth.name().text())
}
