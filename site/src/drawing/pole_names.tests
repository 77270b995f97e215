import ../rules/level { Level }
import ../rules/studio { Studio }
import ./chart { span }

// How far a figure's edge is from a name's rectangle.
fn gap_between(name: Name, figure: Figure) -> F64 {
  Patch { x, y, half_width, half_height, .. } = name.patch
  (figure_x, figure_y) = (F64(figure.spot.x), F64(figure.spot.y))
  across = figure_x - figure_x.clamp(x - half_width, x + half_width)
  down = figure_y - figure_y.clamp(y - half_height, y + half_height)
  across.hypot(down) - F64(figure.kind.radius)
}

fn are_apart(a: Patch, b: Patch) -> Bool {
  (a.x - b.x).abs() >= a.half_width + b.half_width
    or (a.y - b.y).abs() >= a.half_height + b.half_height
}

// A pole that's hemmed in has no free side.
test "each pole has its name beside it, and nearly always clear of the figures and the other name" {
  level = each(Level.all)
  var cue_count = 0, crowded_count = 0
  for number in 1..=999 by 5 {
    studio = Studio(level, number)
    for index, cue in studio.dance.cues {
      figures = studio.dance.figures_at(cue)
      names = pole_names(studio.dance.scenery, cue.dancer(), studio.rig.cameras[index], span(level))
      expect names.map(name => name.word) == ["red", "blue"]
      for at, kind in [Kind.red_pole, Kind.blue_pole] {
        pole = figures.first_where(it => it.kind == kind) else panic("a pole is missing")
        expect 10.0 <= gap_between(names[at], pole) <= 16.0
      }

      is_clear = are_apart(names[0].patch, names[1].patch)
        and names.all(name => figures.all(figure => gap_between(name, figure) > 0.0))
      cue_count += 1
      if not is_clear { crowded_count += 1 }
    }
  }

  expect crowded_count * 50 < cue_count
}
