// The player's guesses at where the cameras are.
import ./camera { Camera, Lens, Mount }
import ./rig { Monitor, Rig, monitor_count }

// A monitor has a lens even while it's off the plan, so the two can be chosen in either order.
data Pin { mount: Mount? = none, lens: Lens = :medium }

pub type Pins { all: List<Pin> }
  claim @all.size == monitor_count
  // A mount holds one pin at most.
  claim every a in 0..@all.size {
    every b in 0..@all.size {
      a == b or @all[a].mount is none or @all[a].mount != @all[b].mount
    }
  }

pub fn Pins.new() -> Pins { Pins { all: List.filled(monitor_count, Pin {}) } }

// The pins that a perfect player would end with.
pub fn Pins.of(rig: Rig) -> Pins {
  Pins { all: rig.cameras.map(camera => Pin { mount: camera.mount, lens: camera.lens }) }
}

pub fn Pins.lens(self, monitor: Monitor) -> Lens { @all[monitor].lens }

pub fn Pins.guess(self, monitor: Monitor) -> Camera? {
  Camera { mount: try @all[monitor].mount, lens: @all[monitor].lens }
}

pub fn Pins.monitor_on(self, mount: Mount) -> Monitor? {
  try @all.find_where(pin => pin.mount == mount)
}

pub fn Pins.cameras(self) -> List<Camera> {
  @all.filter_map(pin => Camera { mount: try pin.mount, lens: pin.lens })
}

pub fn Pins.placed_count(self) -> Int { @all.count(pin => pin.mount is not none) }

// Any pin that was on the mount comes off the plan.
pub fn Pins.put(edit self, monitor: Monitor, mount: Mount) {
  if @monitor_on(mount) is some(other) { @all[other].mount = none }
  @all[monitor].mount = mount
}

pub fn Pins.lift(edit self, monitor: Monitor) { @all[monitor].mount = none }

pub fn Pins.set_lens(edit self, monitor: Monitor, lens: Lens) { @all[monitor].lens = lens }

// What the checks so far have told the player about a pin as it stands now.
pub type Standing = unpinned | unchecked | wrong_mount | right_mount | wrong_lens | confirmed

pub fn Pins.standing(self, monitor: Monitor, truth: Camera, checks: [Pins]) -> Standing {
  claim if result == :confirmed { @guess(monitor) == truth }
  claim if result is :wrong_mount | :wrong_lens { @guess(monitor) != truth }

  // Nothing is given away that a check hasn't paid for.
  claim if checks.is_empty() { result is :unpinned | :unchecked }

  guess = @guess(monitor) else return :unpinned
  if not checks.any(check => check.all[monitor].mount == guess.mount) { return :unchecked }
  if guess.mount != truth.mount { return :wrong_mount }
  if not checks.any(check => check.guess(monitor) == guess) { return :right_mount }
  if guess.lens == truth.lens { :confirmed } else { :wrong_lens }
}
