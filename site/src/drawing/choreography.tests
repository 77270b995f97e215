import ../rules/stage { Kind }
import ./puppet { strokes }

data Reach { left: F64 = 0.0, right: F64 = 0.0, low: F64 = 100.0, high: F64 = 0.0 }

// How far Pip reaches during a step, as seen from one side.
fn reach_of(step: Step, angle: F64) -> Reach {
  var reach = Reach {}
  for frame in 0..160 {
    pose = pose_at(step, step_seconds * F64(frame) / 160.0)
    for stroke in strokes(pose, angle.cos(), angle.sin()) {
      for (x, y) in [stroke.from, stroke.to] {
        reach.left = max(reach.left, stroke.radius - x)
        reach.right = max(reach.right, stroke.radius + x)
        reach.low = min(reach.low, y - stroke.radius)
        reach.high = max(reach.high, y + stroke.radius)
      }
    }
  }

  reach
}

// This is what makes a verdict true of the picture. An accepted cut never loses a feather, and a
// refused one, which misses by a fifth of the radius or more, always does.
test "from every side, each step stays inside the dancer's cylinder, and all but fills it" {
  radius = F64(Kind.dancer.radius)
  for step in Step.all {
    for degrees in 0..360 by 15 {
      reach = reach_of(step, F64(degrees).to_radians())
      expect 0.9 * radius <= reach.left <= radius + 0.01
      expect 0.9 * radius <= reach.right <= radius + 0.01
      expect reach.low.is_near(0.0, 0.01) and reach.high <= F64(Kind.dancer.height)
    }
  }
}
