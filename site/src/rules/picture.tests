import math { tau }
import ./camera { Aim, Lens }
import ./layout { Layout }
import ./stage { Coordinate, Kind, Spot }

const front = Camera { mount: 6, lens: :wide }
const back = Camera { mount: 12, lens: :wide }

fn at(kind: Kind, x: Coordinate, y: Coordinate) -> Figure { Figure { kind, spot: Spot { x, y } } }

fn verdict(camera: Camera, dancer: Figure, scenery: [Figure]) -> Verdict {
  judge(camera, project(camera, dancer), scenery)
}

test "a shape is where a pinhole camera would put it" (camera: Camera, figure: Figure) {
  if not figure.is_on_stage() { return }
  angle = tau * F64(camera.mount) / 12.0
  range = if camera.mount <= 12 { 560.0 } else { 840.0 }
  east = F64(figure.spot.x) - range * angle.sin()
  south = F64(figure.spot.y) + range * angle.cos()
  turn = [-30.0, 0.0, 30.0][Int(camera.aim)].to_radians()
  bearing = east.atan2(-south) - angle - tau / 2.0 - turn
  focal_length = F64(camera.lens.focal_length)
  scale = focal_length / (east.hypot(south) * bearing.cos())
  floor = 200.0 * scale - 110.0 * focal_length / range

  shape = project(camera, figure)
  expect (F64(shape.left + shape.right) / 2.0).is_near(focal_length * bearing.tan(), 2.0)
  expect F64(shape.right - shape.left).is_near(2.0 * F64(figure.kind.radius) * scale, 3.0)
  expect F64(shape.bottom).is_near(floor, 2.0)
  expect F64(shape.top).is_near(floor - F64(figure.kind.height) * scale, 3.0)
}

test "the nearest figure is painted last, whichever side the camera is on" {
  figures = [at(:mascot, 0, 0), at(:red_pole, 0, 150), at(:blue_pole, 0, -150)]
  expect picture(front, figures).map(it => it.figure.kind) == [:blue_pole, :mascot, :red_pole]
  expect picture(back, figures).map(it => it.figure.kind) == [:red_pole, :mascot, :blue_pole]
}

test "a column blocks the dancer from the front, and not from behind" {
  scenery = [at(:column, 0, 200)]
  expect verdict(front, at(:dancer, 0, 0), scenery) == :blocked
  expect verdict(back, at(:dancer, 0, 0), scenery) == :whole
}

test "a thin pole across one wing is enough to block the dancer" {
  expect verdict(front, at(:dancer, 0, 0), [at(:red_pole, 60, 150)]) == :blocked
  expect verdict(front, at(:dancer, 0, 0), [at(:red_pole, 66, 150)]) == :whole
}

test "the dancer can be lost at the side of the frame, or at its foot" {
  tight = Camera { mount: 6, lens: :tight }
  expect verdict(tight, at(:dancer, 75, 0), []) == :whole
  expect verdict(tight, at(:dancer, 85, 0), []) == :cut_off
  expect verdict(tight, at(:dancer, -85, 0), []) == :cut_off
  expect verdict(tight, at(:dancer, 230, 0), []) == :out_of_frame
  expect verdict(tight, at(:dancer, 0, 100), []) == :cut_off
}

// The dancer's left wing is 40 cm outside the frame, and the right wing is well inside it.
test "a dancer who is cut off is blocked too only by scenery that's inside the frame" {
  tight = Camera { mount: 6, lens: :tight }
  dancer = at(:dancer, -121, 0)
  expect verdict(tight, dancer, [at(:red_pole, -60, 150)]) == :blocked
  expect verdict(tight, dancer, [at(:red_pole, -125, 150)]) == :cut_off
  expect verdict(tight, dancer, [at(:red_pole, -120, -150)]) == :cut_off
  expect verdict(tight, at(:dancer, 0, 100), [at(:red_pole, 0, 200)]) == :blocked
  expect verdict(tight, at(:dancer, 230, 0), [at(:column, 150, 150)]) == :out_of_frame
}

fn lost(camera: Camera, dancer: Figure, scenery: [Figure]) -> List<(Int, Int)> {
  lost_stretches(camera, project(camera, dancer), scenery).map(it => (it.left, it.right))
}

// In the middle of the stage, the dancer is 330 wide to the wide lens and 742 to the tight one.
test "a wing is lost to the frame's side or to scenery, and the whole width with the feet" {
  tight = Camera { mount: 6, lens: :tight }
  expect lost(front, at(:dancer, 0, 0), [at(:column, 0, -200)]).is_empty()
  expect lost(front, at(:dancer, 0, 0), [at(:red_pole, 0, 120)]) == [(-36, 36)]
  expect lost(front, at(:dancer, 0, 0), [at(:column, 60, 230)]) == [(60, 165)]
  expect lost(tight, at(:dancer, 100, 0), []) == [(801, 901)]
  expect lost(tight, at(:dancer, -100, 0), []) == [(-901, -801)]
  expect lost(front, at(:dancer, 0, 260), []) == [(-308, 308)]
}

fn from_six(lens: Lens, aim: Aim) -> Camera { Camera { mount: 6, lens, aim } }

// The figures that are in view, from the left.
fn in_view(camera: Camera, figures: [Figure]) -> List<Kind> {
  picture(camera, figures)
    .filter(shape => shows_any(camera, shape.figure, figures))
    .sorted_by(shape => shape.left)
    .map(shape => shape.figure.kind)
}

test "a turned camera loses the props in the middle, unless it's wide" {
  props = Layout().figures()
  expect in_view(from_six(:tight, :middle), props) == [:red_pole, :mascot, :blue_pole]
  expect in_view(from_six(:tight, :left), props).is_empty()
  expect in_view(from_six(:tight, :right), props).is_empty()
  expect in_view(from_six(:wide, :left), props) == [:red_pole, :mascot]
  pip = project(from_six(:wide, :left), at(:mascot, 0, 0))
  expect pip.left < 800 < pip.right
}

test "a turned camera finds Pip at its own side of the stage" {
  props = [at(:mascot, -300, 40), at(:red_pole, -120, 0), at(:blue_pole, 120, 0)]
  expect in_view(from_six(:tight, :left), props) == [:mascot]
  expect in_view(from_six(:tight, :middle), props) == [:red_pole, :blue_pole]
  expect in_view(from_six(:tight, :right), props).is_empty()
  pip = project(from_six(:tight, :left), props[0])
  expect (pip.left, pip.right) == (-222, 222) and pip.fits_frame()
}

test "a cue is judged from where the camera points" {
  dancer = at(:dancer, -300, 40)
  for lens in [Lens.tight, :wide] {
    expect verdict(from_six(lens, :left), dancer, []) == :whole
    expect lost(from_six(lens, :left), dancer, []).is_empty()
  }

  expect verdict(from_six(:tight, :middle), dancer, []) == :out_of_frame
  expect verdict(from_six(:wide, :middle), dancer, []) == :cut_off
  expect verdict(from_six(:wide, :right), dancer, []) == :out_of_frame
  expect verdict(from_six(:tight, :left), dancer, [at(:column, -225, 170)]) == :blocked
}
