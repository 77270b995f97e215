import browser

// Every canvas is one of these. It asks to be painted when it appears, when its `subject` changes,
// and when the browser has wiped it, which happens if the graphics restart.
pub view Painting<T: Copy + Equal + Owned>(subject: T, on.paint: HTMLCanvasElement, ...canvas) {
  var canvas: HTMLCanvasElement? = none

  task repaint {
    restart on subject, @canvas

    if @canvas is some(canvas) { on.paint(canvas) }
  }

  fn adopt(canvas: HTMLCanvasElement) {
    @canvas = canvas
    canvas.on_contextrestored(_ => on.paint(canvas))
  }

  <canvas role="img" on.mount={adopt(element)} ...></canvas>
}
