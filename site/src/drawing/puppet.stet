// Pip, the studio's duck, as a jointed model that can be seen from any side. Lengths are in
// centimeters and angles in radians.

// At rest, Pip faces the audience. `lean` tips the body sideways and `bow` tips it forward. A
// wing's angle is from straight down, and a leg's is how far it has swung forward.
pub data Pose {
  turn: F64 = 0.0,
  lift: F64 = 0.0,
  lean: F64 = 0.0,
  bow: F64 = 0.0,
  left_wing: F64 = 0.15,
  right_wing: F64 = 0.15,
  left_leg: F64 = 0.0,
  right_leg: F64 = 0.0,
}

pub table Paint | shade: Str | light: Str {
  feather       | "#e8a912"  | "#ffd83d"
  wing          | "#cf8a0b"  | "#f5b81f"
  bill          | "#d9530b"  | "#ff8226"
  eye           | "#1c1424"  | "#1c1424"
  cheek         | "#ffa05c"  | "#ffa05c"
  bow_tie       | "#0b8a6c"  | "#19c79a"
}

// The axes are the plan's, with z upward.
data Point { x: F64, y: F64, z: F64 }

// A rod with round ends. If the ends are together, it's a ball.
data Limb { from: Point, to: Point, radius: F64, paint: Paint }

// A limb as a camera sees it. x runs to the right of Pip's feet, and y up from the floor.
pub data Stroke { from: (F64, F64), to: (F64, F64), radius: F64, paint: Paint }

const hip_height = 40.0
const wing_length = 30.0
const leg_length = 24.0

// Pip's limbs from back to front, for a camera in the direction (`east`, `south`).
pub fn strokes(pose: Pose, east: F64, south: F64) -> List<Stroke> {
  // Turning Pip one way looks the same as walking the camera round the other.
  angle = south.atan2(east) - pose.turn
  (x, y) = (angle.cos(), angle.sin())
  limbs(pose)
    .sorted_by(limb => (limb.from.x + limb.to.x) * x + (limb.from.y + limb.to.y) * y)
    .map(limb => Stroke {
      from: (limb.from.x * y - limb.from.y * x, limb.from.z + pose.lift),
      to: (limb.to.x * y - limb.to.y * x, limb.to.z + pose.lift),
      radius: limb.radius,
      paint: limb.paint,
    })
}

fn limbs(pose: Pose) -> List<Limb> {
  above_hips = trunk() + half(1.0, pose.left_wing) + half(-1.0, pose.right_wing)
  leg(1.0, pose.left_leg)
    + leg(-1.0, pose.right_leg)
    + above_hips.map(limb => Limb { ..limb, from: bend(limb.from, pose), to: bend(limb.to, pose) })
}

fn bend(point: Point, pose: Pose) -> Point {
  (y, height) = rotate(point.y, point.z - hip_height, pose.bow)
  (x, z) = rotate(point.x, height, pose.lean)
  Point { x, y, z: z + hip_height }
}

fn rotate(along: F64, up: F64, angle: F64) -> (F64, F64) {
  (along * angle.cos() + up * angle.sin(), up * angle.cos() - along * angle.sin())
}

fn at(x: F64, y: F64, z: F64) -> Point { Point { x, y, z } }

fn rod(from: Point, to: Point, radius: F64, paint: Paint) -> Limb {
  Limb { from, to, radius, paint }
}

fn ball(middle: Point, radius: F64, paint: Paint) -> Limb { rod(middle, middle, radius, paint) }

fn trunk() -> List<Limb> {
  [
    rod(at(0.0, 0.0, 56.0), at(0.0, 0.0, 66.0), 35.0, :feather),
    rod(at(0.0, -27.0, 52.0), at(0.0, -36.0, 62.0), 9.0, :wing),
    ball(at(0.0, 2.0, 121.0), 27.0, :feather),
    rod(at(0.0, 0.0, 146.0), at(0.0, -6.0, 156.0), 4.0, :wing),
    rod(at(-7.0, 28.0, 114.0), at(7.0, 28.0, 114.0), 6.0, :bill),
    rod(at(0.0, 30.0, 114.5), at(0.0, 38.0, 114.5), 6.0, :bill),
    ball(at(0.0, 26.0, 92.0), 4.0, :bow_tie),
  ]
}

// The parts that come in pairs. `side` is 1 for Pip's left, and -1 for the right.
fn half(side: F64, wing: F64) -> List<Limb> {
  wing_tip = at(side * (31.0 + wing_length * wing.sin()), 0.0, 82.0 - wing_length * wing.cos())
  [
    rod(at(side * 31.0, 0.0, 82.0), wing_tip, 9.0, :wing),
    rod(at(side * 11.0, 23.0, 127.0), at(side * 11.0, 22.0, 131.0), 3.6, :eye),
    ball(at(side * 18.0, 18.0, 117.0), 4.5, :cheek),
    ball(at(side * 8.5, 24.0, 92.0), 6.5, :bow_tie),
  ]
}

fn leg(side: F64, swing: F64) -> List<Limb> {
  ankle = at(side * 14.0, leg_length * swing.sin(), 29.0 - leg_length * swing.cos())

  // A foot that swings back stays flat, or its toe would go through the floor.
  tilt = max(swing, 0.0)
  toe = at(side * 18.0, ankle.y + 17.0 * tilt.cos(), ankle.z + 17.0 * tilt.sin())
  [rod(at(side * 14.0, 0.0, 22.0), ankle, 3.5, :bill), rod(ankle, toe, 5.0, :bill)]
}
