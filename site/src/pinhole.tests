// A plain model of a camera, for the tests that read pixels. It works in angles and real numbers,
// and shares no code or measurements with the game.
import math { tau }
import ./rules/camera { Camera }
import ./rules/stage { Figure, Kind }

// Where a figure is in a frame of 1600 by 1200. `scale` is how much of that a centimeter takes up.
// `to_camera` is the way from the figure to the camera, on the plan.
pub data Sight {
  kind: Kind,
  depth: F64,
  middle: F64,
  floor: F64,
  scale: F64,
  to_camera: (F64, F64),
}

// The way that a camera's back faces, clockwise from the top of the plan.
pub fn heading(camera: Camera) -> F64 {
  tau * F64(camera.mount) / 12.0 + [-30.0, 0.0, 30.0][Int(camera.aim)].to_radians()
}

pub fn sight_of(camera: Camera, figure: Figure) -> Sight {
  angle = tau * F64(camera.mount) / 12.0
  range = if camera.mount <= 12 { 560.0 } else { 840.0 }
  east = F64(figure.spot.x) - range * angle.sin()
  south = F64(figure.spot.y) + range * angle.cos()
  bearing = east.atan2(-south) - heading(camera) - tau / 2.0
  focal_length = 1320.0 * [1.0, 1.5, 2.25][Int(camera.lens)]
  depth = east.hypot(south) * bearing.cos()
  Sight {
    kind: figure.kind,
    depth,
    middle: focal_length * bearing.tan(),
    floor: focal_length * (200.0 / depth - 110.0 / range),
    scale: focal_length / depth,
    to_camera: (-east, -south),
  }
}

// How far from the middle of the stage the floor is at a point of the frame. There's none above the
// horizon.
pub fn floor_under(camera: Camera, x: F64, y: F64) -> F64? {
  angle = tau * F64(camera.mount) / 12.0
  range = if camera.mount <= 12 { 560.0 } else { 840.0 }
  focal_length = 1320.0 * [1.0, 1.5, 2.25][Int(camera.lens)]
  drop = y / focal_length + 110.0 / range
  if drop <= 0.0 { return none }
  bearing = (x / focal_length).atan()
  reach = 200.0 / drop / bearing.cos()
  way = heading(camera) + bearing
  (range * angle.sin() - reach * way.sin()).hypot(range * angle.cos() - reach * way.cos())
}

// The point of the frame that's this many centimeters to the right of the figure's foot, and up.
pub fn Sight.point(self, right: F64, up: F64) -> (F64, F64) {
  (@middle + right * @scale, @floor - up * @scale)
}

// How far inside the figure's sides a part of the frame is. It's negative outside them.
pub fn Sight.inset(self, x: F64) -> F64 { radius(@kind) * @scale - (x - @middle).abs() }

pub table radius(kind: Kind) -> F64 {
  :red_pole or :blue_pole => 12.0
  :mascot or :column      => 45.0
  :dancer                 => 70.0
}
