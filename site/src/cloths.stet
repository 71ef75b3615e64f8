// The finished cloths, on the shelf and close up.
import browser
import ./art/brush { offscreen_pen, xy }
import ./art/cloth { cloth_pane, draw_cloth }
import ./close_up { ShelvedFooter }
import ./keeper
import ./painting { Painting, save_picture }
import ./rules/loom { Cloth }
import ./rules/piece { Piece, Side }
import ./tiles { Tile, Tiles }
import ./upright { Upright }
import ./words

pub view Cloths() {
  live cloths = keeper.loom.cloths

  <section class="cloths" aria-label="Your cloths">
    <h2>"Your cloths"</h2>
    <Tiles plural="cloths" items={@cloths} at_a_time={6} name={it => it.name().text()}>
      view tile(cloth) {
        <Tile
          aria-label="Look at {cloth.name().text()}"
          subject={:cloth(cloth.name())}
          title={cloth.name().text()}
          note={cloth.piece.weave.label}
        >
          <Painting
            aria-hidden="true"
            pane={cloth_pane}
            subject={cloth}
            on.paint={draw_cloth(value, cloth.piece)}
          />
        </Tile>
      }
    </Tiles>
  </section>
}

pub view ClothCloseUp(cloth: Cloth) {
  <Upright>
    <h2>{cloth.name().text()}</h2>
    <Painting
      id="cloth"
      role="img"
      aria-label="A {words.piece(cloth.piece)}"
      pane={cloth_pane}
      subject={cloth}
      on.paint={draw_cloth(value, cloth.piece, caption: caption(cloth))}
    />
    <div class="details">
      <p>"A {words.piece(cloth.piece)}, {words.size(cloth.piece.kind)}."</p>
      <Sources piece={cloth.piece}/>
    </div>
    <ShelvedFooter on.save_picture={await save_large_picture(cloth)}/>
  </Upright>
}

// Which meters of which skeins a piece has.
pub view Sources(piece: Piece) {
  for side in Side.all {
    <section class="sources {side.name}">
      <h3>{side.label}</h3>
      <ol>
        for i, cut in piece.cuts_of(side) key i {
          <li>
            <strong>"{cut.skein.text()}, meters {words.span(cut.first, cut.last)}"</strong>
            <span>{cut.colors.map(words.stripe).join(", ")}</span>
          </li>
        }
      </ol>
    </section>
  }
}

fn caption(cloth: Cloth) -> Text { "{cloth.name().text()} · {cloth.piece.weave.label}" }

// It's drawn afresh, so that every thread shows however small the screen is.
fn save_large_picture(cloth: Cloth) {
  scale = 3.0
  pen = offscreen_pen(xy(cloth_pane.width, cloth_pane.height) * scale, scale) else return
  draw_cloth(pen, cloth.piece, caption: caption(cloth))
  await save_picture(pen.canvas, cloth.name().text())
}
