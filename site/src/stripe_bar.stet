// A thread laid out straight, as a bar of its stripes.
import ./rules/thread { Stretch, length }
import ./words

// The bar's whole width stands for `full_length` meters.
pub view StripeBar(title: Str, stripes: [Stretch], full_length: Int, ...div) {
  <div class="stripe-bar" ...>
    <p>"{title} " <strong>{words.meters(length(stripes))}</strong></p>
    <Stripes stripes={stripes} full_length={full_length}/>
  </div>
}

pub view Stripes(stripes: [Stretch], full_length: Int, ...ol) {
  <ol ...>
    for i, stripe in stripes key i {
      <li
        title={words.stripe(stripe)}
        style.width="{100.0 * F64(stripe.meters) / F64(max(full_length, 1))}%"
        style.background-color={stripe.dye.color}
      >
        <span class="sr-only">{words.stripe(stripe)}</span>
      </li>
    }
  </ol>
}
