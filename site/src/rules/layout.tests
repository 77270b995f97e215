import ./camera { Aim, Camera, Lens }
import ./level { Level }
import ./picture { Shape, project, shows_any }

test "a prop can't be put off the stage, or inside another" {
  expect Layout().moved(:mascot, Spot { x: 0, y: 356 }) is none
  expect Layout().moved(:mascot, Spot { x: 60, y: 0 }) is none
  moved = Layout().moved(:mascot, Spot { x: 0, y: 355 }) else panic("there's room at the edge")
  expect moved.figures().map(it => (it.spot.x, it.spot.y)) == [(0, 355), (-120, 0), (120, 0)]
}

test "a prop that's dragged off the stage stops at its edge" (prop: Prop, x: i16, y: i16) {
  expect Figure { kind: prop.kind, spot: prop.nearest_spot(F64(x), F64(y)) }.is_on_stage()
}

expect Prop.red_pole.nearest_spot(30.4, -99.6) == Spot { x: 30, y: -100 }
expect Prop.red_pole.nearest_spot(0.0, -2000.0) == Spot { x: 0, y: -387 }

fn difference(a: Shape, b: Shape) -> Int {
  max((a.left - b.left).abs(), (a.bottom - b.bottom).abs())
}

test "one well planned flash tells every mount and lens from every other" {
  layout = Layout {
    mascot: Spot { x: 0, y: 0 },
    red_pole: Spot { x: -200, y: 0 },
    blue_pole: Spot { x: 0, y: -200 },
  }

  cameras = Level.premiere.mounts().flat_map(mount => Lens.all.map(lens => Camera { mount, lens }))
  for i, a in cameras {
    for b in cameras[..i] {
      expect layout.figures().any(figure => {
        (in_a, in_b) = (project(a, figure), project(b, figure))
        (in_a.reaches_frame() or in_b.reaches_frame()) and difference(in_a, in_b) >= 30
      })
    }
  }
}

const tour_flashes = [
  Layout {
    mascot: Spot { x: 310, y: -20 },
    red_pole: Spot { x: -40, y: 0 },
    blue_pole: Spot { x: 160, y: -250 },
  },
  Layout {
    mascot: Spot { x: -300, y: -120 },
    red_pole: Spot { x: 270, y: -240 },
    blue_pole: Spot { x: -130, y: 360 },
  },
]

// What can be seen of a prop: its left, right, top and bottom, after the frame and any nearer prop
// have cut it. Pip doesn't fill the whole rectangle, so only the body counts, which is 70 cm of
// its 90.
fn visible_box(camera: Camera, figure: Figure, props: [Figure]) -> List<Int>? {
  if not shows_any(camera, figure, props) { return none }
  shape = project(camera, figure)
  nearer = props.map(it => project(camera, it)).filter(it => it.depth < shape.depth)
  var open = List<Int>()
  inset = if figure.kind == :mascot { (shape.right - shape.left) / 9 } else { 0 }
  for x in max(shape.left + inset, -800)..=min(shape.right - inset, 800) {
    if not nearer.any(it => it.left <= x <= it.right) { open.push(x) }
  }

  [try open.first(), try open.last(), max(shape.top, -600), min(shape.bottom, 600)]
}

// 30 is the margin that the other levels have. It's three pixels of the desk's screen on a phone.
fn looks_different(a: List<Int>?, b: List<Int>?) -> Bool {
  match (a, b) {
    (some(one), some(other)) => [0, 1, 2, 3].any(side => (one[side] - other[side]).abs() >= 30)
    (some(only), none) | (none, some(only)) => only[1] - only[0] >= 30
    (none, none) => false
  }
}

// This tries every camera that there could be, so it covers every studio and every wrong guess.
test "on Tour, two well planned flashes show each camera a prop, and tell it from every other" {
  cameras = Level.tour.mounts().flat_map(mount => {
    Lens.all.flat_map(lens => Aim.all.map(aim => Camera { mount, lens, aim }))
  })

  views = cameras.map(camera => tour_flashes.flat_map(layout => {
    layout.figures().map(figure => visible_box(camera, figure, layout.figures()))
  }))

  expect views.size == 216
  expect tour_flashes.all(
    layout => Prop.all.all(prop => layout.moved(prop, layout.spot(prop)) == layout)
  )
  for i, a in views {
    expect a.any(box => looks_different(box, none))
    for b in views[..i] {
      expect [0, 1, 2, 3, 4, 5].any(prop => looks_different(a[prop], b[prop]))
    }
  }
}
