import ./drawing/feed { Feed, paint_feed }
import ./painting { Painting }

// A canvas that shows a feed. `width` is in the canvas's own pixels.
pub view Screen(feed: Feed, width: Int) {
  <Painting
    subject={feed}
    width={width}
    height={width * 3 / 4}
    aria-label={feed.description()}
    on.paint={paint_feed(value, feed)}
  />
}
