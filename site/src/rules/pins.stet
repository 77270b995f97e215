// The player's guesses at where the cameras are.
import ./camera { Aim, Camera, Lens, Mount }
import ./rig { Monitor, Rig, monitor_count }

// A monitor has a lens and an aim even while it's off the plan, so they can be chosen in any order.
data Pin { mount: Mount? = none, lens: Lens = :medium, aim: Aim = :middle }

pub type Pins { all: List<Pin> }
  claim @all.size == monitor_count
  // A mount holds one pin at most.
  claim every a in 0..@all.size {
    every b in 0..@all.size {
      a == b or @all[a].mount is none or @all[a].mount != @all[b].mount
    }
  }

pub fn Pins.new() -> Pins {
  claim every monitor: Monitor {
    result.guess(monitor) is none and result.aim(monitor) == :middle
  }

  Pins { all: List.filled(monitor_count, Pin {}) }
}

// The pins that a perfect player would end with.
pub fn Pins.of(rig: Rig) -> Pins {
  claim every monitor: Monitor { result.guess(monitor) == rig.cameras[monitor] }

  Pins {
    all: rig.cameras.map(camera => Pin { mount: camera.mount, lens: camera.lens, aim: camera.aim }),
  }
}

pub fn Pins.lens(self, monitor: Monitor) -> Lens { @all[monitor].lens }
pub fn Pins.aim(self, monitor: Monitor) -> Aim { @all[monitor].aim }

pub fn Pins.guess(self, monitor: Monitor) -> Camera? {
  Camera { mount: try @all[monitor].mount, lens: @lens(monitor), aim: @aim(monitor) }
}

pub fn Pins.monitor_on(self, mount: Mount) -> Monitor? {
  claim every monitor: Monitor { (result == monitor) == (@guess(monitor)?.mount == mount) }

  try @all.find_where(pin => pin.mount == mount)
}

pub fn Pins.cameras(self) -> List<Camera> {
  claim every camera: Camera {
    result.has(camera) == any monitor: Monitor { @guess(monitor) == camera }
  }

  @all.filter_map(pin => Camera { mount: try pin.mount, lens: pin.lens, aim: pin.aim })
}

pub fn Pins.placed_count(self) -> Int {
  claim (result < monitor_count) == any monitor: Monitor { @guess(monitor) is none }

  @all.count(pin => pin.mount is not none)
}

// Any pin that was on the mount comes off the plan.
pub fn Pins.put(edit self, monitor: Monitor, mount: Mount) {
  if @monitor_on(mount) is some(other) { @all[other].mount = none }
  @all[monitor].mount = mount
}

pub fn Pins.lift(edit self, monitor: Monitor) { @all[monitor].mount = none }

pub fn Pins.set_lens(edit self, monitor: Monitor, lens: Lens) { @all[monitor].lens = lens }
pub fn Pins.set_aim(edit self, monitor: Monitor, aim: Aim) { @all[monitor].aim = aim }

pub fn Pins.differs_at(self, other: Pins, monitor: Monitor) -> Bool {
  @all[monitor] != other.all[monitor]
}

// These pins, but where `from` and `to` differ, with the pin that `to` has. It's none if two would
// then share a mount.
pub fn Pins.with_difference(self, from: Pins, to: Pins) -> Pins? {
  claim if self == from { result == to }

  all = List.filled_by(monitor_count, monitor => {
    if from.differs_at(to, monitor) { to.all[monitor] } else { @all[monitor] }
  })

  for later in 0..monitor_count {
    mount = all[later].mount else continue
    if all[..later].any(pin => pin.mount == mount) { return none }
  }

  Pins { all }
}

// What the checks so far have told the player about a pin as it stands now.
pub table Standing   | is_wrong: Bool {
  unpinned           | false
  unchecked          | false
  wrong_mount        | true
  right_mount        | false
  wrong_lens         | true
  wrong_aim          | true
  wrong_lens_and_aim | true
  confirmed          | false
}

// All that one check says of one pin. It keeps quiet about the lens and the aim unless the mount is
// right.
pub spec fn answer(guess: Camera?, truth: Camera) -> Standing {
  pin = guess else return :unpinned
  if pin == truth {
    :confirmed
  } else if pin.mount != truth.mount {
    :wrong_mount
  } else if pin.aim == truth.aim {
    :wrong_lens
  } else if pin.lens == truth.lens {
    :wrong_aim
  } else {
    :wrong_lens_and_aim
  }
}

pub fn Pins.standing(self, monitor: Monitor, truth: Camera, checks: [Pins]) -> Standing {
  // A check answers for the mount that a pin was on, and if that's right, for the lens and the aim
  // that it had together. No answer is held back or forgotten, and none is given away that a
  // check hasn't paid for.
  claim (result == :unpinned) == (@guess(monitor) is none)
  claim if @guess(monitor) is some(pin) {
    spec is_mount_checked = any check in checks { check.guess(monitor)?.mount == pin.mount }
    spec is_setting_checked = any check in checks { check.guess(monitor) == pin }
    match result {
      :unpinned => false
      :unchecked => not is_mount_checked
      :wrong_mount => is_mount_checked and pin.mount != truth.mount
      :right_mount => is_mount_checked and pin.mount == truth.mount and not is_setting_checked
      :wrong_lens | :wrong_aim | :wrong_lens_and_aim => is_setting_checked
        and pin.mount == truth.mount
        and (pin.lens == truth.lens) == (result == :wrong_aim)
        and (pin.aim == truth.aim) == (result == :wrong_lens)
      :confirmed => is_setting_checked and pin == truth
    }
  }

  guess = @guess(monitor) else return :unpinned
  if not checks.any(check => check.all[monitor].mount == guess.mount) { return :unchecked }
  if guess.mount != truth.mount { return :wrong_mount }
  if not checks.any(check => check.guess(monitor) == guess) { return :right_mount }
  match (guess.lens == truth.lens, guess.aim == truth.aim) {
    (true, true) => :confirmed
    (false, true) => :wrong_lens
    (true, false) => :wrong_aim
    (false, false) => :wrong_lens_and_aim
  }
}
