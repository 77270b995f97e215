import ./camera { Camera, Lens }
import ./level { Level }
import ./picture { Shape, project }

test "a prop can't be put off the stage, or inside another" {
  expect Layout().moved(:mascot, Spot { x: 0, y: 356 }) is none
  expect Layout().moved(:mascot, Spot { x: 60, y: 0 }) is none
  moved = Layout().moved(:mascot, Spot { x: 0, y: 355 }) else panic("there's room at the edge")
  expect moved.figures().map(it => (it.spot.x, it.spot.y)) == [(0, 355), (-120, 0), (120, 0)]
}

test "a prop that's dragged off the stage stops at its edge" (prop: Prop, x: i16, y: i16) {
  expect Figure { kind: prop.kind, spot: prop.nearest_spot(F64(x), F64(y)) }.is_on_stage()
}

expect Prop.red_pole.nearest_spot(30.4, -99.6) == Spot { x: 30, y: -100 }
expect Prop.red_pole.nearest_spot(0.0, -2000.0) == Spot { x: 0, y: -387 }

fn difference(a: Shape, b: Shape) -> Int {
  max((a.left - b.left).abs(), (a.bottom - b.bottom).abs())
}

test "one well planned flash tells every mount and lens from every other" {
  layout = Layout {
    mascot: Spot { x: 0, y: 0 },
    red_pole: Spot { x: -200, y: 0 },
    blue_pole: Spot { x: 0, y: -200 },
  }

  cameras = Level.premiere.mounts().flat_map(mount => Lens.all.map(lens => Camera { mount, lens }))
  for i, a in cameras {
    for b in cameras[..i] {
      expect layout.figures().any(figure => {
        (in_a, in_b) = (project(a, figure), project(b, figure))
        (in_a.reaches_frame() or in_b.reaches_frame()) and difference(in_a, in_b) >= 30
      })
    }
  }
}
