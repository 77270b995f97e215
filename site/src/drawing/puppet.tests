import ../rules/stage { Kind }

fn bill_x(east: F64, south: F64) -> F64 {
  bill = strokes(Pose {}, east, south).filter(it => it.paint == :bill).max_by(it => it.to.1)
  bill?.to.0 else panic("Pip has no bill")
}

test "Pip faces the audience, so the bill points left from the east and right from the west" {
  expect bill_x(0.0, 1.0).is_near(0.0, 0.01)
  expect bill_x(1.0, 0.0).is_near(-38.0, 0.01)
  expect bill_x(-1.0, 0.0).is_near(38.0, 0.01)
}

fn has_eyes_over_head(south: F64) -> Bool {
  last = strokes(Pose {}, 0.0, south).last_where(it => it.paint is :eye | :feather)
  last?.paint == Paint.eye
}

expect has_eyes_over_head(1.0) and not has_eyes_over_head(-1.0)

test "from every side, Pip at rest is inside the mascot's cylinder" {
  for degrees in 0..360 {
    angle = F64(degrees).to_radians()
    for stroke in strokes(Pose {}, angle.cos(), angle.sin()) {
      for (x, y) in [stroke.from, stroke.to] {
        expect x.abs() + stroke.radius <= F64(Kind.mascot.radius)
        expect stroke.radius <= y <= F64(Kind.mascot.height) - stroke.radius
      }
    }
  }
}
