// Paints the floor plan. The pen works in centimeters from the middle of the stage.
import browser
import ../rules/camera { Camera, distance }
import ../rules/level { Level }
import ../rules/stage { Figure, Spot, stage_radius }
import ./cone { paint_cone, paint_lens, paint_wingspan }
import ./marks { Pen, centered_pen, disc, line, outline, trace_oval }
import ./pole_names { Name, paint_name, pole_names }
import ./puppet { Paint }
import ./shot { blue, red, white }

pub data Chart {
  level: Level,
  figures: List<Figure>,
  // Where the props stood for the frames that are on the monitors.
  ghosts: List<Figure>,
  cameras: List<Camera>,
  // The camera whose view is lit, and the figures that cast shadows in it.
  cone: Camera?,
  blockers: List<Figure>,
}

fn Chart.dancer(self) -> Figure? { @figures.first_where(figure => figure.kind == :dancer) }

// How many centimeters the plan is across.
pub fn span(level: Level) -> Int { distance(level.last_mount) * 12 / 5 }

pub fn paint_chart(canvas: HTMLCanvasElement, chart: Chart) {
  pen = centered_pen(canvas, span(chart.level)) else return
  dancer = chart.dancer() else return paint_scene(pen, chart)
  paint_scene(pen, chart, names: pole_names(chart.figures, chart.cone, span(chart.level)))
  paint_close_up(pen, chart, dancer.spot)
}

// How many centimeters the close-up shows on each side of the dancer's mark.
const close_up_reach = 88.0

// On a phone, a lost wing tip is two pixels of the plan. So the dancer is shown again, larger, in
// the corner that the mounts leave free.
fn paint_close_up(pen: Pen, chart: Chart, mark: Spot) {
  radius = 0.11 * F64(span(chart.level))
  middle = -0.382 * F64(span(chart.level))
  pen.save()
  pen.translate(middle, middle)
  pen.scale(radius / close_up_reach, radius / close_up_reach)
  disc(pen, 0.0, 0.0, close_up_reach, "#131727")
  outline(pen, 5.0, "#8391c4")
  pen.clip()
  pen.translate(-mark.x, -mark.y)
  paint_scene(pen, chart)
  pen.restore()
}

// The part of the plan that's round `mark`, for the help.
pub fn paint_detail(canvas: HTMLCanvasElement, chart: Chart, mark: Spot) {
  pen = centered_pen(canvas, 400) else return
  pen.translate(-mark.x, -mark.y)
  paint_scene(pen, chart)
}

fn paint_scene(pen: Pen, chart: Chart, names: [Name] = []) {
  paint_floor(pen, chart.level)
  for camera in chart.cameras { paint_lens(pen, camera, "#66739f") }
  if chart.cone is some(camera) {
    paint_cone(pen, camera, chart.blockers)
    paint_lens(pen, camera, "#ffd83d")
  }

  // These go under the figures, so that none can hide a pole or the bar.
  for name in names { paint_name(pen, name) }
  pen.global_alpha = 0.35
  for figure in chart.ghosts { paint_figure(pen, chart, figure) }
  pen.global_alpha = 1
  for figure in chart.figures { paint_figure(pen, chart, figure) }
  if chart.cone is some(camera) and chart.dancer() is some(dancer) {
    paint_wingspan(pen, camera, dancer, chart.blockers)
  }
}

fn paint_floor(pen: Pen, level: Level) {
  for mount in 12..=level.last_mount by 12 { ring(pen, distance(mount), 6.0, "#29324d") }
  disc(pen, 0.0, 0.0, F64(stage_radius), "#232b47")
  for radius in 100..stage_radius by 100 { ring(pen, radius, 2.5, "#3d486e") }
  ring(pen, stage_radius, 5.0, "#8391c4")
  line(pen, (-12.0, 0.0), (12.0, 0.0), 2.5, "#5a6795")
  line(pen, (0.0, -12.0), (0.0, 12.0), 2.5, "#5a6795")
}

fn ring(pen: Pen, radius: Int, width: F64, color: Str) {
  trace_oval(pen, 0.0, 0.0, F64(radius), F64(radius))
  outline(pen, width, color)
}

fn paint_figure(pen: Pen, chart: Chart, figure: Figure) {
  // At a cue, the player looks along the plan for what's in the way, so a pole has its true width.
  // As a prop it's drawn a little too large, or it would be a speck.
  pole_radius = if chart.dancer() is none { 22.0 } else { F64(figure.kind.radius) }
  pen.save()
  pen.translate(figure.spot.x, figure.spot.y)
  match figure.kind {
    :mascot => paint_pip(pen)
    :dancer => {
      // The dancer is faint, so as not to be taken for a lit part of the bar that goes on top.
      pen.global_alpha = 0.3
      paint_pip(pen)
    }
    :red_pole => paint_pole(pen, pole_radius, red)
    :blue_pole => paint_pole(pen, pole_radius, blue)
    :column => {
      disc(pen, 0.0, 0.0, F64(figure.kind.radius), "#e0b552")
      disc(pen, 0.0, 0.0, F64(figure.kind.radius) - 7.0, "#cfc4e6")
    }
  }

  pen.restore()
}

// Pip from above, facing the audience.
fn paint_pip(pen: Pen) {
  line(pen, (0.0, 0.0), (0.0, -37.0), 18.0, Paint.wing.shade)
  line(pen, (-35.0, 0.0), (35.0, 0.0), 20.0, Paint.wing.shade)
  disc(pen, 0.0, 0.0, 35.0, Paint.feather.shade)
  line(pen, (0.0, 20.0), (0.0, 40.0), 20.0, Paint.bill.light)
  disc(pen, 0.0, 2.0, 27.0, Paint.feather.light)
  for x in [-11.0, 11.0] { disc(pen, x, 17.0, 4.5, Paint.eye.light) }
}

fn paint_pole(pen: Pen, radius: F64, color: Str) {
  disc(pen, 0.0, 0.0, radius, white)
  disc(pen, 0.0, 0.0, radius * 17.0 / 22.0, color)
}
