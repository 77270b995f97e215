// Paints the floor plan. The pen works in centimeters from the middle of the stage.
import browser
import ../rules/camera { Camera, distance }
import ../rules/level { Level }
import ../rules/stage { Figure, Kind, Spot, stage_radius }
import ./cone { paint_cone, paint_lens, paint_wingspan }
import ./marks { Pen, centered_pen, disc, line, outline, trace_oval }
import ./pole_names { paint_name, pole_names }
import ./puppet { Paint }
import ./shot { blue, red, white }

// What stands on the stage. `ghosts` are the props as they stood for the frames that are on the
// monitors.
pub type Scene =
  | setup(props: List<Figure>, ghosts: List<Figure>)
  | cue(scenery: List<Figure>, dancer: Figure)

pub data Chart {
  level: Level,
  scene: Scene,
  cameras: List<Camera>,
  // The camera whose view is lit, and the figures that cast shadows in it.
  cone: Camera?,
  blockers: List<Figure>,
}

// How many centimeters the plan is across.
pub fn span(level: Level) -> Int { distance(level.last_mount) * 12 / 5 }

pub fn paint_chart(canvas: HTMLCanvasElement, chart: Chart) {
  pen = centered_pen(canvas, span(chart.level)) else return
  paint_ground(pen, chart)
  match chart.scene {
    :setup(_, _) => paint_scene(pen, chart)
    :cue(scenery, dancer) => {
      // The names go under the figures, so that none can hide a pole or the bar.
      names = pole_names(scenery, dancer, chart.cone, span(chart.level))
      for name in names { paint_name(pen, name) }
      paint_scene(pen, chart)
      paint_close_up(pen, chart, dancer.spot)
    }
  }
}

// How many centimeters the close-up shows on each side of the dancer's mark.
const close_up_reach = 88.0

// On a phone, a lost wing tip is two pixels of the plan. So the dancer is shown again, larger, in
// the corner that the mounts leave free.
fn paint_close_up(pen: Pen, chart: Chart, mark: Spot) {
  radius = 0.11 * F64(span(chart.level))
  middle = -0.382 * F64(span(chart.level))
  pen.save()
  pen.translate(middle, middle)
  pen.scale(radius / close_up_reach, radius / close_up_reach)
  disc(pen, 0.0, 0.0, close_up_reach, "#131727")
  outline(pen, 5.0, "#8391c4")
  pen.clip()
  paint_round(pen, chart, mark)
  pen.restore()
}

// The part of the plan that's round `mark`, for the help.
pub fn paint_detail(canvas: HTMLCanvasElement, chart: Chart, mark: Spot) {
  pen = centered_pen(canvas, 400) else return
  paint_round(pen, chart, mark)
}

fn paint_round(pen: Pen, chart: Chart, mark: Spot) {
  pen.translate(-mark.x, -mark.y)
  paint_ground(pen, chart)
  paint_scene(pen, chart)
}

// All that lies under the figures.
fn paint_ground(pen: Pen, chart: Chart) {
  paint_floor(pen, chart.level)
  for camera in chart.cameras { paint_lens(pen, camera, "#66739f") }
  if chart.cone is some(camera) {
    paint_cone(pen, camera, chart.blockers)
    paint_lens(pen, camera, "#ffd83d")
  }
}

// As a prop, a pole is drawn a little too large, or it would be a speck.
const prop_pole_radius = 22.0

// At a cue, the player looks along the plan for what's in the way, so a pole has its true width.
const true_pole_radius = F64(Kind.red_pole.radius)

fn paint_scene(pen: Pen, chart: Chart) {
  match chart.scene {
    :setup(props, ghosts) => {
      pen.global_alpha = 0.35
      for figure in ghosts { paint_figure(pen, figure, prop_pole_radius) }
      pen.global_alpha = 1
      for figure in props { paint_figure(pen, figure, prop_pole_radius) }
    }
    :cue(scenery, dancer) => {
      for figure in scenery + [dancer] { paint_figure(pen, figure, true_pole_radius) }
      if chart.cone is some(camera) { paint_wingspan(pen, camera, dancer, chart.blockers) }
    }
  }
}

fn paint_floor(pen: Pen, level: Level) {
  for mount in 12..=level.last_mount by 12 { ring(pen, distance(mount), 6.0, "#29324d") }
  disc(pen, 0.0, 0.0, F64(stage_radius), "#232b47")
  for radius in 100..stage_radius by 100 { ring(pen, radius, 2.5, "#3d486e") }
  ring(pen, stage_radius, 5.0, "#8391c4")
  line(pen, (-12.0, 0.0), (12.0, 0.0), 2.5, "#5a6795")
  line(pen, (0.0, -12.0), (0.0, 12.0), 2.5, "#5a6795")
}

fn ring(pen: Pen, radius: Int, width: F64, color: Str) {
  trace_oval(pen, 0.0, 0.0, F64(radius), F64(radius))
  outline(pen, width, color)
}

fn paint_figure(pen: Pen, figure: Figure, pole_radius: F64) {
  pen.save()
  pen.translate(figure.spot.x, figure.spot.y)
  match figure.kind {
    :mascot => paint_pip(pen)
    :dancer => {
      // The dancer is faint, so as not to be taken for a lit part of the bar that goes on top.
      pen.global_alpha = 0.3
      paint_pip(pen)
    }
    :red_pole => paint_pole(pen, pole_radius, red)
    :blue_pole => paint_pole(pen, pole_radius, blue)
    :column => {
      disc(pen, 0.0, 0.0, F64(figure.kind.radius), "#e0b552")
      disc(pen, 0.0, 0.0, F64(figure.kind.radius) - 7.0, "#cfc4e6")
    }
  }

  pen.restore()
}

// Pip from above, facing the audience.
fn paint_pip(pen: Pen) {
  line(pen, (0.0, 0.0), (0.0, -37.0), 18.0, Paint.wing.shade)
  line(pen, (-35.0, 0.0), (35.0, 0.0), 20.0, Paint.wing.shade)
  disc(pen, 0.0, 0.0, 35.0, Paint.feather.shade)
  line(pen, (0.0, 20.0), (0.0, 40.0), 20.0, Paint.bill.light)
  disc(pen, 0.0, 2.0, 27.0, Paint.feather.light)
  for x in [-11.0, 11.0] { disc(pen, x, 17.0, 4.5, Paint.eye.light) }
}

// A prop has a white rim this wide, for its stripes. A narrower pole keeps the proportion, so that
// most of it is still its color.
const prop_pole_rim = 5.0

fn paint_pole(pen: Pen, radius: F64, color: Str) {
  disc(pen, 0.0, 0.0, radius, white)
  disc(pen, 0.0, 0.0, radius * (prop_pole_radius - prop_pole_rim) / prop_pole_radius, color)
}
