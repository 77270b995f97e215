// Where a camera can stand, and where a point of the stage falls in its frame. It's all whole
// numbers, so every browser draws the same pictures and gives the same verdicts.
import ./stage { Spot, StageSpot }

// A frame is 1600 by 1200. Its coordinates start from the middle, and y runs down.
pub const half_width = 800
pub const half_height = 600

// Every camera is this high. One that points at the middle of the stage has Pip's chest in the
// middle of its frame.
pub const eye_height = 200
const aim_height = 90

// Directions and depths are kept in thousandths, so that rounding doesn't show.
pub const fine = 1000

pub const inner_ring = 560
pub const outer_ring = 840

// The mounts are numbered like a 24-hour clock: 1 to 12 on the inner ring, and 13 to 24 behind
// them.
pub type Mount = Int where 1 <= it <= 24

// Each lens magnifies half as much again as the last, and the outer ring is half as far again as
// the inner. So size alone can't tell a near camera from a far one with the next lens up.
pub table Lens | focal_length: u16 | label: Str {
  wide         | 1320              | "Wide"
  medium       | 1980              | "Medium"
  tight        | 2970              | "Tight"
}

// How far a camera is turned to its own right from the middle of the stage, in hours of the mounts'
// clock. An hour is 30 degrees, and its cosine and sine are in thousandths.
pub table Aim | hours: i8 | cosine: u16 | sine: i16 | label: Str {
  left        | -1        | 866         | -500      | "Left"
  middle      | 0         | 1000        | 0         | "Middle"
  right       | 1         | 866         | 500       | "Right"
}

pub data Camera { mount: Mount, lens: Lens, aim: Aim = :middle }

type Thousandths = Int where -fine <= it <= fine

// A direction is a whole hour of the clock, so its parts add up to no more than the cosine and the
// sine of 30 degrees. That bounds how far along it a spot can be.
pub data Direction { x: Thousandths, y: Thousandths } where x.abs() + y.abs() <= 866 + 500

// The direction from the middle of the stage to a mount.
pub table outward(mount: Mount) -> Direction {
  1 or 13  => Direction { x: 500, y: -866 }
  2 or 14  => Direction { x: 866, y: -500 }
  3 or 15  => Direction { x: 1000, y: 0 }
  4 or 16  => Direction { x: 866, y: 500 }
  5 or 17  => Direction { x: 500, y: 866 }
  6 or 18  => Direction { x: 0, y: 1000 }
  7 or 19  => Direction { x: -500, y: 866 }
  8 or 20  => Direction { x: -866, y: 500 }
  9 or 21  => Direction { x: -1000, y: 0 }
  10 or 22 => Direction { x: -866, y: -500 }
  11 or 23 => Direction { x: -500, y: -866 }
  else     => Direction { x: 0, y: -1000 }
}

pub fn distance(mount: Mount) -> Int {
  if mount <= 12 { inner_ring } else { outer_ring }
}

// Where a mount is on the plan, in thousandths of a centimeter.
pub fn fine_position(mount: Mount) -> (Int, Int) {
  (outward(mount).x * distance(mount), outward(mount).y * distance(mount))
}

// The same in whole centimeters.
pub fn position(mount: Mount) -> (Int, Int) {
  (x, y) = fine_position(mount)
  (x / fine, y / fine)
}

// The way that a camera's back faces. Turning it an hour lines it up with the next mount round.
pub fn Camera.backward(self) -> Direction { outward((@mount + @aim.hours + 11) % 12 + 1) }

// How far something is in front of a camera, in thousandths of a centimeter. The whole stage is in
// front of every camera, whatever its aim.
pub type Depth = Int where 10 * fine <= it <= 1400 * fine

pub fn Camera.depth(self, spot: StageSpot) -> Depth {
  claim never panics

  direction = @backward()
  distance(@mount) * @aim.cosine - (spot.x * direction.x + spot.y * direction.y)
}

// How far a spot is to the right of the camera's line of sight, in thousandths of a centimeter.
pub fn Camera.side(self, spot: Spot) -> Int {
  direction = @backward()
  spot.x * direction.y - spot.y * direction.x - distance(@mount) * @aim.sine
}

// How long a length, in thousandths of a centimeter, looks at this depth.
pub fn Camera.apparent(self, length: Int, depth: Depth) -> Int {
  length * @lens.focal_length / depth
}

// Where eye level is in the frame. The lens is shifted down and not tilted, so poles stay upright.
pub fn Camera.horizon(self) -> Int {
  -(eye_height - aim_height) * @lens.focal_length / distance(@mount)
}

// Where a point that's `height` above the floor falls, from top to bottom.
pub fn Camera.row(self, height: Int, depth: Depth) -> Int {
  @horizon() + @apparent((eye_height - height) * fine, depth)
}

// How far away, in centimeters, the floor comes into the frame. Anyone nearer loses their feet.
pub fn Camera.nearest_floor(self) -> Int {
  eye_height * @lens.focal_length / (half_height - @horizon())
}
