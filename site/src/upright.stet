// The layout of a close-up that has a piece standing in it.
import browser

// One takes another's place in the same dialog, which may have been scrolled past the picture.
pub view Upright(children: view(), ...div) {
  <div class="upright" on.mount={if element.parent_element is some(box) { box.scroll_top = 0 }} ...>
    children()
  </div>
}
