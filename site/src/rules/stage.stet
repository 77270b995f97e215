// The stage, and the things that stand on it. Every length is in centimeters.

pub const stage_radius = 400

pub type Coordinate = Int where -stage_radius <= it <= stage_radius

// A place on the floor, measured from the middle of the stage. On the plan, x runs to the right and
// y runs down, toward the audience.
pub data Spot { x: Coordinate, y: Coordinate }

// A spot that's inside the stage's edge. Only these are sure to be in front of a turned camera.
pub type StageSpot = Spot where it.x * it.x + it.y * it.y <= stage_radius * stage_radius

pub const stage_middle: StageSpot = Spot { x: 0, y: 0 }

// Each thing takes up an upright cylinder. The dancer is the mascot with room to spread its wings
// and jump.
pub table Kind | radius: u8 | height: u16 | label: Str {
  mascot       | 45         | 160         | "Pip"
  red_pole     | 12         | 250         | "the red pole"
  blue_pole    | 12         | 250         | "the blue pole"
  column       | 45         | 300         | "a column"
  dancer       | 70         | 200         | "Pip"
}

pub data Figure { kind: Kind, spot: StageSpot }

// The least room that's left between two figures.
const gap = 10

pub fn Spot.squared_distance(self, other: Spot) -> Int {
  (@x - other.x) * (@x - other.x) + (@y - other.y) * (@y - other.y)
}

pub fn Figure.is_on_stage(self) -> Bool {
  // None of the figure hangs over the edge of a stage that's 8 m across.
  spec room = 400 - Int(@kind.radius)
  claim result == (@spot.x * @spot.x + @spot.y * @spot.y <= room * room)

  reach = stage_radius - Int(@kind.radius)
  @spot.squared_distance(stage_middle) <= reach * reach
}

pub fn Figure.is_clear_of(self, other: Figure) -> Bool {
  // Two figures that are clear of each other don't touch.
  spec across = @spot.x - other.spot.x
  spec down = @spot.y - other.spot.y
  spec touching = Int(@kind.radius) + other.kind.radius
  claim if result { across * across + down * down > touching * touching }

  least = Int(@kind.radius) + other.kind.radius + gap
  @spot.squared_distance(other.spot) >= least * least
}
