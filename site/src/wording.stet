// A camera in words. Only a level that has aims says anything of them.
import ./rules/camera { Camera }
import ./session

// This ends a caption, as in "mount 6, tight, left".
pub fn place(camera: Camera) -> Text {
  aim = if session.level.has_aims() { ", {camera.aim.name}" } else { "" }
  "mount {camera.mount}, {camera.lens.name}{aim}"
}

// This follows a pin's standing, for a screen reader.
pub fn spoken_aim(pin: Camera?) -> Text {
  if pin is some(camera) and session.level.has_aims() { " Aimed {camera.aim.name}." } else { "" }
}
