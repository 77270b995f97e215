// The desk after the show, with the score and a recording of what went out.
import icons { Icon }
import widgets/toasts
import ./broadcast
import ./focus
import ./new_show
import ./rules/rig { letter, monitor_count }
import ./rules/score { Score, Stars, star_row }
import ./session
import ./viewer { Viewer }
import ./wording { camera_words }

live result = Score.of(session.game)

table review(stars: Stars) -> Str {
  3    => "A flawless broadcast"
  2    => "The critics liked it"
  1    => "Pip was in some of it"
  else => "A show about columns"
}

// Something to send to a friend, which doesn't give the answers away.
fn summary() -> Text {
  studio = session.game.studio
  cues = session.game.cuts.map(cut => if cut.verdict == :whole { "🟩" } else { "🟥" })
  """
    Where Are the Cameras: {studio.level.title}, studio {studio.number}
    {star_row(@result.stars())} {@result.cameras_found} of {monitor_count} cameras found
    {cues.join("")}
    {new_show.link()}
    """
}

action copy_summary() {
  skip if running

  if await Clipboard.write(summary()) {
    toasts.show("Your result is copied.", kind: :success)
  } else {
    toasts.show("This browser wouldn't copy it.", kind: :error)
  }
}

pub view WrapDesk() {
  <section class="desk one-screen" aria-label="Desk">
    if broadcast.on_air is some(monitor) {
      <Viewer
        caption="Replay: {letter(monitor)}"
        feed={broadcast.feed(session.game.camera(monitor))}
        is_on_air={true}
      />
    } else {
      camera = session.game.camera(focus.selected)
      <Viewer
        caption="{letter(focus.selected)} was on {camera_words(camera)}"
        feed={broadcast.feed(camera)}
      />
    }
    <div class="story">
      <p class="stars" role="img" aria-label="{@result.stars()} of 3 stars">
        {star_row(@result.stars())}
      </p>
      <h2>{review(@result.stars())}</h2>
      <p class="tally"><b>"{@result.cameras_found} of {monitor_count}"</b>" cameras found"</p>
      <p class="tally"><b>"{@result.clean_cues} of {@result.cue_count}"</b>" cues clean"</p>
      <div class="row">
        <button on.click={broadcast.toggle_replay()}>
          if broadcast.on_air is none {
            <Icon name={icons.play}/>
            "Replay"
          } else {
            <Icon name={icons.square}/>
            "Stop"
          }
        </button>
        <button on.click={copy_summary()}><Icon name={icons.share_2}/>"Copy result"</button>
      </div>
    </div>
  </section>
}
