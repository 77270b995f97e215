import ./drawing/feed { Feed }
import ./screen { Screen }

// One of the desk's large screens.
pub view Viewer(caption: Str, feed: Feed, is_on_air: Bool = false) {
  <figure class.on-air={is_on_air}>
    <Screen feed={feed} width={800}/>
    <figcaption>{caption}</figcaption>
  </figure>
}
