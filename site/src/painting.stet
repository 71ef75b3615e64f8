// A canvas that's painted only when it has to be. For one that moves, that's at every frame.
import browser
import widgets/toasts
import ./art/brush { Pane, Pen, start_drawing }

// It asks to be painted when it appears, and whenever its size or its `subject` changes. It asks
// again when the browser has restarted its graphics, and gives the canvas back empty.
pub view Painting<T: Equal + Owned + Copy>(pane: Pane, subject: T, on.paint: Pen, ...canvas) {
  var mounted: HTMLCanvasElement? = none
  var width = 0
  var times_wiped = 0

  task repaint {
    restart on @width, @times_wiped, subject

    on.paint(start_drawing(@mounted else return, pane) else return)
  }

  <canvas
    on.mount={
      @mounted = element
      ResizeObserver(_ => @width = element.client_width).observe(element)
      element.on_contextrestored(_ => @times_wiped += 1)
    }
    ...
  ></canvas>
}

pub fn save_picture(canvas: HTMLCanvasElement, title: Text) {
  picture = await canvas.blob("image/png")
    else return toasts.show("This browser wouldn't make the picture.", kind: :error)

  Files.download(File([picture], "{title}.png", type: "image/png"))
}
