// What's happening on the stage from one moment to the next, and so what each camera shows.
import ./drawing/choreography { pose_at, step_ms, step_seconds }
import ./drawing/feed { Feed }
import ./drawing/shot { Shot }
import ./rules/camera { Camera }
import ./rules/dance { Cue, CueIndex }
import ./rules/rig { Monitor }
import ./session

// How long Pip has been dancing the current cue.
var seconds = 0.0

// The position of the cue that the replay has reached.
pub var replayed: CueIndex? = none

// The position of the cue that's being danced, if one is.
pub live dancing = session.game.dancing(@replayed)

pub live on_air: Monitor? = @dancing.map(index => session.game.cuts[index].monitor)

// The cue that's being called or danced.
pub live cue: Cue? = match @dancing {
  some(index) => session.game.studio.dance.cues[index]
  none => session.game.current_cue()
}

pub fn toggle_replay() {
  @replayed = if @replayed is none { 0 } else { none }
}

task replay {
  restart on @replayed, session.game.phase

  index = @replayed else return
  if session.game.phase == :wrapped { await sleep(Duration.from_ms(step_ms)) }
  @replayed = if index + 1 < session.game.cuts.size { index + 1 } else { none }
}

// Pip repeats the step until the next cue, or for someone who asks for less motion, does it once.
task dance {
  run while @dancing is not none
  restart on @dancing

  @seconds = 0.0
  var last_frame = await Window.next_frame()
  while @seconds < step_seconds or not Window.matches_media("(prefers-reduced-motion: reduce)") {
    now = await Window.next_frame()

    // A hidden tab gets no frames, so a long gap counts as a short one.
    @seconds += min(now - last_frame, 250.0) / 1000.0
    last_frame = now
  }
}

pub fn feed(camera: Camera) -> Feed {
  if @dancing is some(index) { return :shot(dance_shot(camera, index)) }
  if session.game.phase == :calling { return :blackout }
  layout = session.game.shown_layout() else return :color_bars
  :shot(Shot { camera, figures: layout.figures() })
}

// Each cue has lights of its own color. None is yellow, in which Pip would be lost.
fn dance_shot(camera: Camera, index: Int) -> Shot {
  routine = session.game.studio.dance
  Shot {
    camera,
    figures: routine.figures_at(routine.cues[index]),
    pose: pose_at(routine.cues[index].step, @seconds),
    hue: 160 + (index * 3 + 4) % 8 * 25,
  }
}
