// When a press that would advance the show is ignored. One button and one key do everything from
// going live to wrapping up, so a press that came twice would cut before the player saw the cue.
//
// - A double click or a held key counts once.
// - A key is ignored for half a second after the show advances, in this tab or another.
// - That wait ends as soon as a monitor is selected, and clicks and taps don't wait.
import ./session

// How far the show has got.
live progress = (session.game.phase, session.game.cuts.size)

// How far it had got when the last wait ended.
var settled_progress = @progress

live is_waiting = session.game.phase != :setting_up and @progress != @settled_progress

task wait_after_advance {
  restart on @progress

  await sleep(500ms)
  @settled_progress = @progress
}

// A player who has selected a monitor has seen the cue, and can cut at once.
pub fn note_selection() { @settled_progress = @progress }

pub fn ignores_key(event: KeyEvent) -> Bool { event.repeat or @is_waiting }

// A button whose presses follow the rules above.
pub view PacedButton(children: view(), on.press, ...button) {
  // Space presses a button only as it comes up, when the wait may be over.
  var began_in_wait = false

  <button
    on.click={if event.click_count < 2 { on.press() }}
    on.keydown={
      if event.key is not "Enter" | " " { return }
      if not event.repeat { @began_in_wait = @is_waiting }
      if ignores_key(event) { event.prevent_default() }
    }
    on.keyup={if event.key == " " and (@began_in_wait or @is_waiting) { event.prevent_default() }}
    ...
  >
    children()
  </button>
}
