// Where the player has put the mascot and the two poles.
import ./stage { Figure, Kind, Spot, StageSpot, stage_radius }

pub table Prop | kind: Kind {
  mascot       | :mascot
  red_pole     | :red_pole
  blue_pole    | :blue_pole
}

pub type Layout { mascot: StageSpot, red_pole: StageSpot, blue_pole: StageSpot }
  // The props are on the stage, and never inside each other.
  claim every prop: Prop { @figure(prop).is_on_stage() }
  claim every a: Prop, b: Prop { a == b or @figure(a).is_clear_of(@figure(b)) }

pub fn Layout.new() -> Layout {
  Layout {
    mascot: Spot { x: 0, y: 0 },
    red_pole: Spot { x: -120, y: 0 },
    blue_pole: Spot { x: 120, y: 0 },
  }
}

pub fn Layout.spot(self, prop: Prop) -> StageSpot {
  match prop {
    :mascot => @mascot
    :red_pole => @red_pole
    :blue_pole => @blue_pole
  }
}

pub fn Layout.figure(self, prop: Prop) -> Figure { Figure { kind: prop.kind, spot: @spot(prop) } }

pub fn Layout.figures(self) -> List<Figure> { Prop.all.map(prop => @figure(prop)) }

pub spec fn Layout.has_room(self, prop: Prop, spot: Spot) -> Bool {
  inside = StageSpot.of(spot) else return false
  figure = Figure { kind: prop.kind, spot: inside }
  figure.is_on_stage() and every other: Prop { other == prop or figure.is_clear_of(@figure(other)) }
}

// This is none if the prop doesn't fit there.
pub fn Layout.moved(self, prop: Prop, spot: Spot) -> Layout? {
  claim (result is not none) == @has_room(prop, spot)
  claim if result is some(layout) {
    every it: Prop {
      layout.spot(it) == if it == prop { spot } else { @spot(it) }
    }
  }

  figure = Figure { kind: prop.kind, spot: try StageSpot.of(spot) }
  if not figure.is_on_stage() { return none }
  if Prop.all.any(other => other != prop and not figure.is_clear_of(@figure(other))) { return none }

  match prop {
    :mascot => Layout { ..self, mascot: spot }
    :red_pole => Layout { ..self, red_pole: spot }
    :blue_pole => Layout { ..self, blue_pole: spot }
  }
}

// The prop whose edge is nearest to a point of the plan. If the point is on a prop, it's that one.
pub fn Layout.nearest_prop(self, x: F64, y: F64) -> Prop {
  nearest = Prop.all.min_by(prop => {
    spot = @spot(prop)
    (x - F64(spot.x)).hypot(y - F64(spot.y)) - F64(prop.kind.radius)
  })

  nearest else panic("there are always three props")
}

// The nearest spot to a point of the plan at which the prop is still on the stage.
pub fn Prop.nearest_spot(self, x: F64, y: F64) -> Spot {
  reach = F64(stage_radius - Int(@kind.radius) - 1)
  scale = reach / max(x.hypot(y), reach)
  Spot {
    x: (x * scale).round().to_int_clamped(-stage_radius, stage_radius),
    y: (y * scale).round().to_int_clamped(-stage_radius, stage_radius),
  }
}
