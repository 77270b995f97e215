// Pins and cameras in words, for the desk and for a screen reader.
import ./rules/camera { Aim, Camera, Lens }
import ./rules/level { Level }
import ./rules/pins { Pins, Standing }
import ./rules/rig { Monitor, letter }
import ./session

// A standing until the show is over.
pub table standing_words(standing: Standing, level: Level) -> Str {
  :unpinned           | _     => "Not pinned yet"
  :unchecked          | _     => "Not checked"
  :right_mount        | :tour => "Right mount, setting not checked"
  :right_mount        | _     => "Right mount, lens not checked"
  :confirmed          | _     => "Confirmed"
  :wrong_lens         | _     => "Right mount, wrong lens"
  :wrong_aim          | _     => "Right mount, wrong aim"
  :wrong_lens_and_aim | _     => "Right mount, wrong lens and aim"
  :wrong_mount        | _     => "Wrong mount"
}

// A standing after the show, which follows "Your pin".
fn outcome_words(standing: Standing) -> Str {
  match standing {
    :confirmed => "was right"
    :wrong_lens => "had the right mount, but the wrong lens"
    :wrong_aim => "had the right mount, but the wrong aim"
    :wrong_lens_and_aim => "had the right mount, but the wrong lens and aim"
    :wrong_mount => "had the wrong mount"
    :unpinned | :unchecked | :right_mount => panic("the end of the show settles every pin")
  }
}

// Only a level that has aims says anything of them.
fn about_aim(words: Str) -> Str {
  if session.level.has_aims() { words } else { "" }
}

// A setting is a lens and an aim, as in "tight, left".
fn setting_words(lens: Lens, aim: Aim) -> Text { "{lens.name}" + about_aim(", {aim.name}") }

// The same for the middle of a sentence, as in "tight, aimed left".
fn spoken_setting(camera: Camera) -> Text {
  "{camera.lens.name}" + about_aim(", aimed {camera.aim.name}")
}

// This ends a caption, as in "mount 6, tight, left".
pub fn camera_words(camera: Camera) -> Text {
  "mount {camera.mount}, {setting_words(camera.lens, camera.aim)}"
}

// All of a pin, as in "A is on mount 6, tight, left."
pub fn spoken_pin(pins: Pins, monitor: Monitor) -> Text {
  name = letter(monitor)
  if pins.guess(monitor) is some(camera) { return "{name} is on {camera_words(camera)}." }
  "{name} is off the plan, set to {setting_words(pins.lens(monitor), pins.aim(monitor))}."
}

// What the checks have said of a pin, as in "Not checked. Aimed right."
pub fn spoken_standing(monitor: Monitor) -> Text {
  words = "{standing_words(session.game.standing(monitor), session.level)}."
  pin = session.game.pins.guess(monitor) else return words
  words + about_aim(" Aimed {pin.aim.name}.")
}

// After the show, where the player's pin was, and what it got wrong.
pub fn spoken_outcome(monitor: Monitor) -> Text {
  pin = session.game.pins.guess(monitor) else panic("the show has all twelve pins")
  outcome = outcome_words(session.game.standing(monitor))
  "Your pin was on mount {pin.mount}, {spoken_setting(pin)}. Your pin {outcome}."
}

// After the show, the camera that was really on a mount.
pub fn spoken_truth(monitor: Monitor) -> Text {
  "Camera {letter(monitor)} was here, {spoken_setting(session.game.camera(monitor))}."
}
