import math { tau }
import ./stage { Spot }

const middle = Spot { x: 0, y: 0 }

test "the mounts stand round the stage like the hours of a clock" (mount: Mount) {
  angle = tau * F64(mount) / 12.0
  expect F64(outward(mount).x).is_near(1000.0 * angle.sin(), 0.5)
  expect F64(outward(mount).y).is_near(-1000.0 * angle.cos(), 0.5)
}

test "a camera that isn't turned has Pip's chest in the middle of its frame" (
  mount: Mount,
  lens: Lens,
) {
  camera = Camera { mount, lens, aim: :middle }
  expect camera.side(middle) == 0
  expect camera.row(90, camera.depth(middle)) == 0
}

test "left and right are the camera's own" {
  east = Spot { x: 100, y: 0 }
  north = Spot { x: 0, y: -100 }
  expect Camera { mount: 6, lens: :wide }.side(east) == 100_000
  expect Camera { mount: 12, lens: :wide }.side(east) == -100_000
  expect Camera { mount: 3, lens: :wide }.side(north) == 100_000
  expect Camera { mount: 3, lens: :wide }.depth(east) == 460_000
  expect Camera { mount: 21, lens: :wide }.depth(east) == 940_000
}

test "a turned camera has the middle of the stage 30 degrees to its other side" (camera: Camera) {
  bearing = F64(camera.side(middle)).atan2(F64(camera.depth(middle))) * 360.0 / tau
  expect bearing.is_near([30.0, 0.0, -30.0][Int(camera.aim)], 0.01)
  expect camera.horizon() == Camera { ..camera, aim: :middle }.horizon()
}

test "a far camera with the next lens up matches a near one only in the middle of the stage" {
  near = Camera { mount: 6, lens: :wide }
  far = Camera { mount: 18, lens: :medium }
  front = Spot { x: 0, y: 200 }
  expect near.apparent(100_000, near.depth(middle)) == 235
  expect far.apparent(100_000, far.depth(middle)) == 235
  expect near.apparent(100_000, near.depth(front)) == 366
  expect far.apparent(100_000, far.depth(front)) == 309
}

test "the floor enters the frame at nearest_floor" (camera: Camera) {
  expect camera.row(0, (camera.nearest_floor() + 1) * fine) <= half_height
  expect camera.row(0, (camera.nearest_floor() - 1) * fine) > half_height
}
