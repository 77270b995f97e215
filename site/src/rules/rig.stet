// Where the cameras really are, which is what the player has to find out.
import random { Rng }
import ./camera { Aim, Camera, Lens }
import ./layout { Layout }
import ./level { Level }
import ./picture { project }

pub const monitor_count = 12

// A monitor's place on the wall. Each is wired to one camera.
pub type Monitor = Int where 0 <= it < monitor_count

pub fn all_monitors() -> List<Monitor> {
  claim result == range_list(0, monitor_count)

  [0, 1, 2, 3, 4, 5, 6, 7, 8, 9, 10, 11]
}

// Monitors go by letters, so that they can't be mistaken for the numbered mounts.
pub fn letter(monitor: Monitor) -> Text { "{Char(u8('A' + monitor))}" }

pub type Rig { pub readonly cameras: List<Camera> }
  claim @cameras.size == monitor_count
  // Each camera has a mount to itself.
  claim every later in 0..@cameras.size {
    every earlier in 0..later { @cameras[earlier].mount != @cameras[later].mount }
  }

// Each lens goes to four of the cameras.
pub fn Rig.random(level: Level, edit rng: Rng) -> Rig {
  claim every camera in result.cameras { camera.mount <= level.last_mount }
  claim level.has_aims() or every camera in result.cameras { camera.aim == :middle }

  var free = level.mounts(), cameras = List<Camera>()
  while cameras.size < monitor_count {
    mount = free[rng.below(free.size)]
    free.retain(other => other != mount)
    cameras.push(Camera { mount, lens: Lens.all[cameras.size % Lens.all.size] })
  }

  rng.shuffle(edit cameras)
  rig = Rig { cameras }
  if level.has_aims() { rig.aimed(edit rng) } else { rig }
}

// With the props where they start, at least this many cameras on Tour see none of them.
const fewest_empty_frames = 4

// Each aim goes to four of the cameras. They're dealt apart from the lenses, or one would give the
// other away.
fn Rig.aimed(self, edit rng: Rng) -> Rig {
  var aims = List.filled_by(monitor_count, i => Aim.all[i % Aim.all.size])
  loop {
    rng.shuffle(edit aims)
    cameras = List.filled_by(monitor_count, i => Camera { ..@cameras[i], aim: aims[i] })
    if cameras.count(starts_empty) >= fewest_empty_frames { return Rig { cameras } }
  }
}

fn starts_empty(camera: Camera) -> Bool {
  not Layout().figures().any(figure => project(camera, figure).reaches_frame())
}
