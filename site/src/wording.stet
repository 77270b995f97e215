// A camera in words. Only a level that has aims says anything of them.
import ./rules/camera { Aim, Camera, Lens }
import ./rules/pins { Pins }
import ./rules/rig { Monitor, letter }
import ./session

// This ends a caption, as in "mount 6, tight, left".
pub fn place(camera: Camera) -> Text { "mount {camera.mount}, {setting(camera.lens, camera.aim)}" }

fn setting(lens: Lens, aim: Aim) -> Text {
  if session.level.has_aims() { "{lens.name}, {aim.name}" } else { "{lens.name}" }
}

// This follows a pin's standing, for a screen reader.
pub fn spoken_aim(pin: Camera?) -> Text {
  if pin is some(camera) and session.level.has_aims() { " Aimed {camera.aim.name}." } else { "" }
}

// All of a pin, as in "A is on mount 6, tight, left."
pub fn spoken_pin(pins: Pins, monitor: Monitor) -> Text {
  if pins.guess(monitor) is some(camera) { return "{letter(monitor)} is on {place(camera)}." }
  "{letter(monitor)} is off the plan, set to {setting(pins.lens(monitor), pins.aim(monitor))}."
}
