// Paints what one camera sees.
import browser
import ../rules/camera { Camera, eye_height, fine, fine_position, half_height, half_width }
import ../rules/picture { Shape, picture }
import ../rules/stage { Figure, stage_middle, stage_radius }
import ./marks { Pen, fill, line, outline, trace_oval }
import ./puppet { Pose }

pub const red = "#f0403c"
pub const blue = "#2f8bff"
pub const white = "#f7f3ea"
const stripe_count = 10

// `hue` is the color of the lights.
pub data Shot { camera: Camera, figures: List<Figure>, pose: Pose = Pose {}, hue: Int = 225 }

pub fn paint_shot(pen: Pen, shot: Shot) {
  // Each figure is painted once, from far to near, and over the backdrop, the floor and the
  // shadows.
  spec in_order = picture(shot.camera, shot.figures)
  claim before paint_figure(_, _, shape) { in_order.get(paint_figure.calls.size) == shape }
  claim paint_figure.calls.size == shot.figures.size
  claim before paint_backdrop { paint_figure never called }
  claim before paint_floor { paint_figure never called }
  claim before paint_shadow { paint_figure never called }

  paint_backdrop(pen, shot)
  paint_floor(pen, shot)
  shapes = picture(shot.camera, shot.figures)
  for shape in shapes { paint_shadow(pen, shape) }
  for shape in shapes { paint_figure(pen, shot, shape) }
}

fn paint_figure(pen: Pen, shot: Shot, shape: Shape) {
  match shape.figure.kind {
    :mascot | :dancer => paint_pip(pen, shot, shape)
    :red_pole => paint_pole(pen, shape, red)
    :blue_pole => paint_pole(pen, shape, blue)
    :column => paint_column(pen, shape)
  }
}

// The backdrop and the floor look the same from every side, so only the props give a mount away.
fn paint_backdrop(pen: Pen, shot: Shot) {
  glow = pen.create_radial_gradient(0, -100, 0, 0, -100, 1100)
  glow.add_color_stop(0, "hsl({shot.hue} 42% 24%)")
  glow.add_color_stop(1, "hsl({shot.hue} 45% 7%)")
  pen.fill_style = glow
  pen.fill_rect(-half_width, -half_height, 2 * half_width, 2 * half_height)
}

fn paint_floor(pen: Pen, shot: Shot) {
  trace_ring(pen, shot.camera, stage_radius)
  boards = pen.create_linear_gradient(0, shot.camera.horizon(), 0, half_height)
  boards.add_color_stop(0, "hsl({shot.hue} 26% 30%)")
  boards.add_color_stop(1, "hsl({shot.hue} 22% 52%)")
  pen.fill_style = boards
  pen.fill()
  outline(pen, 9.0, "hsl({shot.hue} 50% 78%)")
  for radius in 100..stage_radius by 100 {
    trace_ring(pen, shot.camera, radius)
    outline(pen, 5.0, "rgb(255 255 255 / 0.25)")
  }
}

// A circle round the middle of the stage looks like an ellipse. If the camera is turned, each row
// of it moves to the side by more the nearer it is, so the ellipse leans.
fn trace_ring(pen: Pen, camera: Camera, radius: Int) {
  range = camera.depth(stage_middle)
  (front, back) = (range - radius * fine, range + radius * fine)
  (near, far) = (F64(camera.row(0, front)), F64(camera.row(0, back)))
  reach = F64(radius * fine * camera.lens.focal_length) / F64(front * back).sqrt()
  lean = F64(camera.side(stage_middle)) / F64(eye_height * fine)
  pen.save()
  pen.transform(1, 0, lean, 1, -lean * F64(camera.horizon()), 0)
  trace_oval(pen, 0.0, (near + far) / 2.0, reach, (near - far) / 2.0)
  pen.restore()
}

fn paint_shadow(pen: Pen, shape: Shape) {
  radius = (if shape.figure.kind == :column { 52.0 } else { 30.0 }) * scale(shape)
  trace_oval(pen, middle(shape), F64(shape.bottom), radius, radius * floor_slope(shape))
  fill(pen, "rgb(5 5 20 / 0.35)")
}

fn paint_pip(pen: Pen, shot: Shot, shape: Shape) {
  (x, y) = fine_position(shot.camera.mount)
  (east, south) = (x - shape.figure.spot.x * fine, y - shape.figure.spot.y * fine)
  pen.save()
  pen.translate(middle(shape), shape.bottom)
  pen.scale(scale(shape), -scale(shape))
  for stroke in puppet.strokes(shot.pose, F64(east), F64(south)) {
    line(pen, stroke.from, stroke.to, 2.0 * stroke.radius, stroke.paint.shade)

    // A thinner, lighter stroke along the top makes the limb look round.
    rise = stroke.radius * 0.13
    from = (stroke.from.0, stroke.from.1 + rise)
    to = (stroke.to.0, stroke.to.1 + rise)
    line(pen, from, to, 2.0 * (stroke.radius - rise), stroke.paint.light)
  }

  pen.restore()
}

fn paint_pole(pen: Pen, shape: Shape, color: Str) {
  paint_cylinder(pen, shape, color)
  stripe = F64(shape.bottom - shape.top) / F64(stripe_count)
  pen.fill_style = white
  for index in 0..stripe_count by 2 {
    pen.fill_rect(
      shape.left,
      F64(shape.top) + F64(index) * stripe,
      shape.right - shape.left,
      stripe,
    )
  }

  shade_cylinder(pen, shape)
}

fn paint_column(pen: Pen, shape: Shape) {
  paint_cylinder(pen, shape, "#cfc4e6")
  pen.fill_style = "#a999cc"
  for offset in [-38.0, -23.0, -2.0, 19.0, 35.0] {
    x = middle(shape) + offset * scale(shape)
    pen.fill_rect(x, shape.top, 4.0 * scale(shape), shape.bottom - shape.top)
  }

  pen.fill_style = "#e0b552"
  pen.fill_rect(shape.left, shape.top, shape.right - shape.left, 18.0 * scale(shape))
  shade_cylinder(pen, shape)
}

// The round foot dips below the shape, where it can only cover the floor.
fn paint_cylinder(pen: Pen, shape: Shape, color: Str) {
  radius = F64(shape.right - shape.left) / 2.0
  trace_oval(pen, middle(shape), F64(shape.bottom), radius, radius * floor_slope(shape))
  pen.rect(shape.left, shape.top, shape.right - shape.left, shape.bottom - shape.top)
  fill(pen, color)
}

// This goes over the path that `paint_cylinder` left in the pen.
fn shade_cylinder(pen: Pen, shape: Shape) {
  shade = pen.create_linear_gradient(shape.left, 0, shape.right, 0)
  shade.add_color_stop(0, "rgb(10 5 30 / 0.3)")
  shade.add_color_stop(0.3, "rgb(10 5 30 / 0)")
  shade.add_color_stop(0.6, "rgb(10 5 30 / 0)")
  shade.add_color_stop(1, "rgb(10 5 30 / 0.45)")
  pen.fill_style = shade
  pen.fill()
}

fn middle(shape: Shape) -> F64 { F64(shape.left + shape.right) / 2.0 }

// How much of the frame a centimeter takes up.
fn scale(shape: Shape) -> F64 {
  F64(shape.right - shape.left) / 2.0 / F64(shape.figure.kind.radius)
}

// How flat a circle on the floor looks here.
fn floor_slope(shape: Shape) -> F64 { F64(eye_height * fine) / F64(shape.depth) }
