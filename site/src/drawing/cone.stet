// Paints a camera on the plan, the part of the floor that it sees, and how much of Pip. Each is
// drawn from where the camera stands, with x along its line of sight and y to its right.
import browser
import ../rules/camera { Camera, distance, fine, half_width, outward }
import ../rules/picture { lost_stretches, project }
import ../rules/stage { Figure, stage_middle, stage_radius }
import ./marks { Pen, fill, trace_oval }

fn stand_at(pen: Pen, camera: Camera) {
  direction = outward(camera.mount)
  pen.rotate(F64(-direction.y).atan2(F64(-direction.x)))
  pen.translate(-distance(camera.mount), 0)
  pen.rotate(F64(camera.aim.sine).atan2(F64(camera.aim.cosine)))
}

// How far the frame reaches to each side, for each centimeter of depth.
fn spread(camera: Camera) -> F64 { F64(half_width) / F64(camera.lens.focal_length) }

// The part of a wedge that lies between two depths. Its sides have the slopes `left` and `right`.
fn trace_wedge(pen: Pen, left: F64, right: F64, near: F64, far: F64) {
  pen.begin_path()
  pen.move_to(near, near * left)
  pen.line_to(far, far * left)
  pen.line_to(far, far * right)
  pen.line_to(near, near * right)
  pen.close_path()
}

fn trace_view(pen: Pen, camera: Camera, near: F64, far: F64) {
  trace_wedge(pen, -spread(camera), spread(camera), near, far)
}

// The pin's button covers the camera's body, so this is just a stub of its cone.
pub fn paint_lens(pen: Pen, camera: Camera, color: Str) {
  pen.save()
  stand_at(pen, camera)
  trace_view(pen, camera, 0.0, 128.0)
  fill(pen, color)
  pen.restore()
}

// The floor that's in the frame is lit, apart from what's behind any of the `blockers`.
pub fn paint_cone(pen: Pen, camera: Camera, blockers: [Figure]) {
  range = F64(camera.depth(stage_middle)) / F64(fine)
  aside = F64(camera.side(stage_middle)) / F64(fine)
  far = range + F64(stage_radius)
  pen.save()
  stand_at(pen, camera)
  beam = pen.create_linear_gradient(0, 0, far, 0)
  beam.add_color_stop(0, "rgb(255 216 61 / 0.9)")
  beam.add_color_stop(0.75, "rgb(255 216 61 / 0.5)")
  beam.add_color_stop(1, "rgb(255 216 61 / 0)")
  for slope in [-spread(camera), spread(camera)] {
    trace_wedge(pen, slope, slope, 0.0, far)
    pen.stroke_style = beam
    pen.line_width = 4
    pen.stroke()
  }

  trace_oval(pen, range, aside, F64(stage_radius), F64(stage_radius))
  pen.clip()
  trace_view(pen, camera, F64(camera.nearest_floor()), far)
  fill(pen, "rgb(175 198 255 / 0.42)")
  trace_view(pen, camera, 0.0, far)
  pen.clip()
  for figure in blockers { paint_shadow(pen, camera, figure, far) }
  pen.restore()
}

fn paint_shadow(pen: Pen, camera: Camera, figure: Figure, far: F64) {
  depth = F64(camera.depth(figure.spot)) / F64(fine)
  side = F64(camera.side(figure.spot)) / F64(fine)
  radius = F64(figure.kind.radius)
  trace_wedge(pen, (side - radius) / depth, (side + radius) / depth, depth, far)
  fill(pen, "rgb(28 34 58 / 0.9)")
}

const bar_thickness = 26.0
const bar_rim = 4.0

// To a camera, the dancer is a flat shape that faces it, which from above is a bar. The bar is lit
// from the shapes that judge a cut, and not by the light on the floor, whose edge may run along it.
pub fn paint_wingspan(pen: Pen, camera: Camera, dancer: Figure, blockers: [Figure]) {
  shape = project(camera, dancer)
  length = 2.0 * F64(dancer.kind.radius)
  scale = length / F64(shape.right - shape.left + 1)
  pen.save()
  stand_at(pen, camera)
  pen.translate(
    F64(shape.depth) / F64(fine) - bar_thickness / 2.0,
    F64(camera.side(dancer.spot)) / F64(fine) - length / 2.0,
  )
  pen.fill_style = "#dbe2f7"
  pen.fill_rect(-bar_rim, -bar_rim, bar_thickness + 2.0 * bar_rim, length + 2.0 * bar_rim)
  pen.fill_style = "#ffd83d"
  pen.fill_rect(0, 0, bar_thickness, length)
  pen.fill_style = "#000"
  for lost in lost_stretches(camera, shape, blockers) {
    from = F64(lost.left - shape.left) * scale
    pen.fill_rect(0, from, bar_thickness, F64(lost.right - lost.left + 1) * scale)
  }

  pen.restore()
}
