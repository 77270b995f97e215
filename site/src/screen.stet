import browser
import ./drawing/feed { Feed, paint_feed }

// A canvas that's painted again whenever its feed changes. `width` is in the canvas's own pixels.
pub view Screen(feed: Feed, width: Int) {
  var canvas: HTMLCanvasElement? = none

  task repaint {
    restart on feed, @canvas

    if @canvas is some(canvas) { paint_feed(canvas, feed) }
  }

  <canvas
    width={width}
    height={width * 3 / 4}
    role="img"
    aria-label={feed.description()}
    on.mount={@canvas = element}
  ></canvas>
}
