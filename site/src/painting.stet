// A canvas that isn't animated.
import browser
import widgets/toasts
import ./art/brush { Pane, Pen, start_drawing }

// It asks to be painted when it appears, and whenever its size or its `subject` changes.
pub view Painting<T: Equal + Owned + Copy>(pane: Pane, subject: T, on.paint: Pen, ...canvas) {
  var mounted: HTMLCanvasElement? = none
  var width = 0

  task repaint {
    restart on @width, subject

    on.paint(start_drawing(@mounted else return, pane) else return)
  }

  <canvas
    on.mount={
      @mounted = element
      ResizeObserver(_ => @width = element.client_width).observe(element)
    }
    ...
  ></canvas>
}

pub fn save_picture(canvas: HTMLCanvasElement, title: Text) {
  picture = await canvas.blob("image/png")
    else return toasts.show("This browser wouldn't make the picture.", kind: :error)

  Files.download(File([picture], "{title}.png", type: "image/png"))
}
