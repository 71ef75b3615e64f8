// The finished skeins, in a row and close up.
import browser
import ./art/hank { draw_hank, hank_pane }
import ./focus
import ./keeper
import ./painting { Painting, save_picture }
import ./ribbon { Ribbon }
import ./rules/cocoon { Skein }
import ./rules/thread { length }
import ./words

// A hank takes a while to paint, so a long shelf is shown a row or two at a time.
const skeins_at_a_time = 10

pub view Shelf() {
  var shown = skeins_at_a_time
  live skeins = keeper.farm.skeins
  live newest = @skeins[max(@skeins.size - @shown, 0)..].reversed()

  <section class="shelf" aria-label="Your skeins">
    <h2>"Your skeins " <small>{words.shelf_total(@skeins)}</small></h2>
    if keeper.is_unsaved {
      <p class="alert warning" role="alert">
        "This tab isn't saving the room. Before you close or reload it, save a picture of any skein "
        "that you want to keep."
      </p>
    }
    <ul>
      for skein in @newest key skein.spinner.text() {
        <li>
          <button
            class="plain"
            aria-label="Look at {skein.spinner.text()}'s skein"
            on.click={focus.open_close_up(event, :silk(skein.spinner))}
          >
            <Painting
              aria-hidden="true"
              pane={hank_pane}
              subject={skein}
              on.paint={draw_hank(value, skein)}
            />
            <strong>{skein.spinner.text()}</strong>
            <span>{words.origin(skein)}</span>
          </button>
        </li>
      }
    </ul>
    if @skeins.size > @shown {
      <p><button on.click={@shown += skeins_at_a_time}>"Show older skeins"</button></p>
    }
  </section>
}

pub view SkeinCloseUp(skein: Skein) {
  name = skein.spinner.text()

  <h2>"{name}'s skein"</h2>
  <p>"One unbroken thread, spun in the family's {skein.spinner.family.pattern}."</p>
  <Painting
    id="hank"
    role="img"
    aria-label="A striped skein"
    pane={hank_pane}
    subject={skein}
    on.paint={draw_hank(value, skein, caption: "{name} · {words.origin(skein)}")}
  />
  <Ribbon
    class="unwound"
    title="Unwound"
    stripes={skein.stripes}
    full_length={length(skein.stripes)}
  />
  <ul class="legend" aria-hidden="true">
    for i, stripe in skein.stripes key i {
      <li><i style.background-color={stripe.dye.color}></i>{words.stripe(stripe)}</li>
    }
  </ul>
  <footer>
    <button
      class="ghost"
      on.click={await save_picture(document.element("canvas#hank"), "{name}'s skein")}
    >
      "Save a picture"
    </button>
    <button class="primary" autofocus on.click={keeper.look_away()}>"Put it on the shelf"</button>
  </footer>
}
