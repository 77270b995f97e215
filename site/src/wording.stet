// A camera in words. Only a level that has aims says anything of them.
import ./rules/camera { Aim, Camera, Lens }
import ./rules/pins { Pins, Standing }
import ./rules/rig { Monitor, letter }
import ./session
import ./tone { words }

// This ends a caption, as in "mount 6, tight, left".
pub fn place(camera: Camera) -> Text { "mount {camera.mount}, {setting(camera.lens, camera.aim)}" }

fn setting(lens: Lens, aim: Aim) -> Text {
  if session.level.has_aims() { "{lens.name}, {aim.name}" } else { "{lens.name}" }
}

// What a screen reader is told at the mount that has this monitor's letter. After the show that's
// where the camera really was, so it says nothing of the player's pin.
pub fn spoken_mount(monitor: Monitor) -> Text {
  if session.game.phase != :wrapped {
    return "Monitor {letter(monitor)}. {spoken_standing(monitor)}"
  }

  "Camera {letter(monitor)} was here, {spoken_setting(session.game.camera(monitor))}."
}

// What a screen reader is told of the player's pin, at its monitor.
pub fn spoken_standing(monitor: Monitor) -> Text {
  standing = session.game.standing(monitor)
  guess = session.game.pins.guess(monitor)
  if session.game.phase == :wrapped and guess is some(pin) {
    return "Your pin was on mount {pin.mount}, {spoken_setting(pin)}. Your pin {outcome(standing)}."
  }

  aim = if guess is some(pin) and session.level.has_aims() { " Aimed {pin.aim.name}." } else { "" }
  "{words(standing, session.level)}.{aim}"
}

fn spoken_setting(camera: Camera) -> Text {
  "{camera.lens.name}" + if session.level.has_aims() { ", aimed {camera.aim.name}" } else { "" }
}

fn outcome(standing: Standing) -> Str {
  match standing {
    :confirmed => "was right"
    :wrong_mount => "had the wrong mount"
    :wrong_lens => "had the right mount, but the wrong lens"
    :wrong_aim => "had the right mount, but the wrong aim"
    :wrong_lens_and_aim => "had the right mount, but the wrong lens and aim"
    :unpinned | :unchecked | :right_mount => panic("the end of the show settles every pin")
  }
}

// All of a pin, as in "A is on mount 6, tight, left."
pub fn spoken_pin(pins: Pins, monitor: Monitor) -> Text {
  if pins.guess(monitor) is some(camera) { return "{letter(monitor)} is on {place(camera)}." }
  "{letter(monitor)} is off the plan, set to {setting(pins.lens(monitor), pins.aim(monitor))}."
}
