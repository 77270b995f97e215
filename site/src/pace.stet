// After each step of the show, the keys that take the next wait for half a second. Otherwise one
// that's pressed twice would cut before the player had seen the cue.
import ./session

live step = (session.game.phase, session.game.cuts.size)

// The last step whose wait is over.
var settled_step = @step

pub live is_too_soon = session.game.phase != :setting_up and @step != @settled_step

pub fn end_wait() { @settled_step = @step }

task settle {
  restart on @step

  await sleep(500ms)
  end_wait()
}
