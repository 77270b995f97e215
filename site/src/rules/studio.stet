// One puzzle. Its level and its number decide everything, so friends can play the same one.
import random
import ./dance { Cue, Dance, Step }
import ./picture { Verdict, is_true_verdict, project }
import ./level { Level }
import ./stage { Figure }
import ./rig { Monitor, Rig }

pub const last_number = 999

pub type StudioNumber = Int where 1 <= it <= last_number, "Choose a studio from 1 to 999."

pub type Studio {
  pub readonly level: Level,
  pub readonly number: StudioNumber,
  pub readonly rig: Rig,
  pub readonly dance: Dance,
}
  // Every camera is on a mount that the level's plan has.
  claim every camera in @rig.cameras { camera.mount <= @level.last_mount }
  // Only on Tour does a camera point away from the middle.
  claim @level == :tour or every camera in @rig.cameras { camera.aim == :middle }
  // A cue is included only if some camera shows the whole performer.
  claim every cue in @dance.cues {
    any monitor: Monitor { @bears_out(:whole, monitor, cue) }
  }
  claim @dance.cues.size == Step.all.size

pub fn Studio.new(level: Level, number: StudioNumber) -> Studio {
  claim result.level == level and result.number == number

  var rng = random.stream(number, Int(level))
  rig = Rig.random(level, edit rng)
  dance = Dance.random(rig, edit rng)
  Studio { level, number, rig, dance }
}

// Whether a verdict is true of what this monitor's camera sees during this cue.
pub spec fn Studio.bears_out(self, verdict: Verdict, monitor: Monitor, cue: Cue) -> Bool {
  camera = @rig.cameras[monitor]
  dancer = project(camera, Figure { kind: :dancer, spot: cue.mark })
  is_true_verdict(verdict, camera, dancer, @dance.scenery)
}
