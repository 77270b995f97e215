// What a camera sees. The monitors are painted from `picture`, Pip's bar on the plan from
// `lost_stretches`, and a cut is judged by `judge`. All take their rectangles from `project`, so a
// verdict agrees with what's on the screen.
import ./camera { Camera, Depth, eye_height, fine, half_height, half_width }
import ./stage { Figure }

// The rectangle that a figure fills in a frame, edges included. It may be outside the frame.
pub data Shape { figure: Figure, depth: Depth, left: Int, right: Int, top: Int, bottom: Int }
  where left <= right and top <= bottom

pub fn project(camera: Camera, figure: Figure) -> Shape {
  depth = camera.depth(figure.spot)
  middle = camera.apparent(camera.side(figure.spot), depth)
  radius = camera.apparent(Int(figure.kind.radius) * fine, depth)
  bottom = camera.row(0, depth)
  height = camera.apparent(Int(figure.kind.height) * fine, depth)
  Shape {
    figure,
    depth,
    left: middle - radius,
    right: middle + radius,
    top: bottom - height,
    bottom,
  }
}

// The shapes in the order to paint them, so that nearer ones hide farther ones.
pub fn picture(camera: Camera, figures: [Figure]) -> List<Shape> {
  claim is_permutation(result, figures.map(figure => project(camera, figure)))
  claim every later in 0..result.size {
    every earlier in 0..later { result[earlier].depth >= result[later].depth }
  }

  figures.map(figure => project(camera, figure)).sorted_by(shape => -shape.depth)
}

pub fn Shape.reaches_frame(self) -> Bool {
  @right >= -half_width and @left <= half_width and @bottom >= -half_height and @top <= half_height
}

fn Shape.fits_frame(self) -> Bool {
  @left >= -half_width and @right <= half_width and @top >= -half_height and @bottom <= half_height
}

fn Shape.part_in_frame(self) -> Shape? {
  if not @reaches_frame() { return none }
  Shape {
    ..self,
    left: max(@left, -half_width),
    right: min(@right, half_width),
    top: max(@top, -half_height),
    bottom: min(@bottom, half_height),
  }
}

fn Shape.hides_part_of(self, other: Shape) -> Bool {
  @depth < other.depth
    and @left <= other.right
    and other.left <= @right
    and @top <= other.bottom
    and other.top <= @bottom
}

pub type Verdict = whole | out_of_frame | cut_off | blocked

// Whether a camera shows all of `subject`, and why not if it doesn't.
pub fn judge(camera: Camera, subject: Shape, scenery: [Figure]) -> Verdict {
  claim is_true_verdict(result, camera, subject, scenery)

  // A shape that leaves the frame does so at one of these two corners.
  prove covers(subject, subject.left, subject.top)
    and covers(subject, subject.right, subject.bottom)
  framed = subject.part_in_frame() else return :out_of_frame
  prove covers(subject, framed.left, framed.top) and is_in_frame(framed.left, framed.top)
  for figure in scenery {
    shape = project(camera, figure)
    if shape.hides_part_of(framed) {
      // This point is in both of them, and in the frame.
      spec x = max(shape.left, framed.left)
      spec y = max(shape.top, framed.top)
      prove covers(subject, x, y) and covers(shape, x, y) and is_in_frame(x, y)
      return :blocked
    }
  }

  if subject.fits_frame() { :whole } else { :cut_off }
}

// The search for a dance asks this often and needs no reason, so the quick test goes first.
pub fn is_clean(camera: Camera, subject: Shape, scenery: [Figure]) -> Bool {
  claim result == is_all_seen(camera, subject, scenery)

  // A shape that leaves the frame does so at one of these two corners.
  prove covers(subject, subject.left, subject.top)
    and covers(subject, subject.right, subject.bottom)
  subject.fits_frame() and judge(camera, subject, scenery) == :whole
}

pub fn shows_whole(camera: Camera, subject: Figure, scenery: [Figure]) -> Bool {
  is_clean(camera, project(camera, subject), scenery)
}

// Whether any of `figure` is in the frame, with no nearer scenery over it.
pub fn shows_any(camera: Camera, figure: Figure, scenery: [Figure]) -> Bool {
  spec subject = project(camera, figure)
  claim result == any x: Int, y: Int {
    covers(subject, x, y) and is_in_frame(x, y) and not is_hidden(camera, subject, scenery, x, y)
  }

  // A nearer thing reaches lower in the frame, so if anything shows, some of the top edge does.
  framed = project(camera, figure).part_in_frame() else return false
  var across = framed.left
  while across <= framed.right {
    invariant every x: Int, y: Int {
      if covers(framed, x, y) and x < across { is_hidden(camera, subject, scenery, x, y) }
    }

    prove covers(subject, across, framed.top) and is_in_frame(across, framed.top)
    point = Shape { ..framed, left: across, right: across, bottom: framed.top }
    in_front = scenery.first_where(it => project(camera, it).hides_part_of(point)) else return true
    proof nearer_reaches_lower(camera, in_front, figure)
    across = project(camera, in_front).right + 1
  }

  false
}

proof fn nearer_reaches_lower(camera: Camera, near: Figure, far: Figure) {
  require project(camera, near).depth < project(camera, far).depth

  claim project(camera, near).bottom >= project(camera, far).bottom

  drop = eye_height * fine * camera.lens.focal_length
  quotient_shrinks(drop, camera.depth(near.spot), camera.depth(far.spot))
}

proof fn quotient_shrinks(total: Int, small: Int, large: Int) {
  require total >= 0 and 0 < small <= large

  claim total / small >= total / large
}

// Part of the way across a frame, edges included.
pub data Stretch { left: Int, right: Int } where left <= right

// The stretches of the subject's width in which the camera misses something, anywhere from head to
// foot. They may overlap.
pub fn lost_stretches(camera: Camera, subject: Shape, scenery: [Figure]) -> List<Stretch> {
  claim result.is_empty() == is_all_seen(camera, subject, scenery)

  // No stretch runs off the end of the bar, and each part of the bar is in one exactly when the
  // camera misses something there.
  claim every lost in result { subject.left <= lost.left and lost.right <= subject.right }
  claim every x: Int {
    result.any(lost => lost.left <= x <= lost.right) == is_lost_at(camera, subject, scenery, x)
  }

  (left, right) = (subject.left, subject.right)
  prove covers(subject, left, subject.top) and covers(subject, right, subject.bottom)
  if subject.top < -half_height or subject.bottom > half_height { return [Stretch { left, right }] }

  var lost = List<Stretch>()
  if left < -half_width {
    lost.push(Stretch { left, right: min(right, -half_width - 1) })
  }

  if right > half_width {
    lost.push(Stretch { left: max(left, half_width + 1), right })
  }

  for figure in scenery {
    shape = project(camera, figure)
    if shape.hides_part_of(subject) {
      // This point is in both of them.
      spec x = max(shape.left, left)
      spec y = max(shape.top, subject.top)
      prove covers(subject, x, y) and is_hidden(camera, subject, scenery, x, y)
      lost.push(Stretch { left: max(left, shape.left), right: min(right, shape.right) })
    }
  }

  lost
}

// What "the whole performer" means, a point at a time: each is in the frame, with nothing nearer
// over it.
pub spec fn is_all_seen(camera: Camera, subject: Shape, scenery: [Figure]) -> Bool {
  every x: Int, y: Int {
    if covers(subject, x, y) {
      is_in_frame(x, y) and not is_hidden(camera, subject, scenery, x, y)
    }
  }
}

// The reason for a miss is one that the monitor shows. A miss that has neither is `:cut_off`.
pub spec fn is_true_verdict(
  verdict: Verdict,
  camera: Camera,
  subject: Shape,
  scenery: [Figure],
) -> Bool {
  is_any_framed = any x: Int, y: Int { covers(subject, x, y) and is_in_frame(x, y) }
  is_any_hidden = any x: Int, y: Int {
    covers(subject, x, y) and is_in_frame(x, y) and is_hidden(camera, subject, scenery, x, y)
  }

  (verdict == :whole) == is_all_seen(camera, subject, scenery)
    and (verdict == :out_of_frame) == not is_any_framed
    and (verdict == :blocked) == is_any_hidden
}

// Whether any of the subject that's this far across is out of the frame, or hidden.
spec fn is_lost_at(camera: Camera, subject: Shape, scenery: [Figure], x: Int) -> Bool {
  any y: Int {
    covers(subject, x, y) and (not is_in_frame(x, y) or is_hidden(camera, subject, scenery, x, y))
  }
}

spec fn is_in_frame(x: Int, y: Int) -> Bool { x.abs() <= half_width and y.abs() <= half_height }

// Whether some scenery that's nearer than `subject` is over this point.
spec fn is_hidden(camera: Camera, subject: Shape, scenery: [Figure], x: Int, y: Int) -> Bool {
  any figure in scenery {
    project(camera, figure).depth < subject.depth and covers(project(camera, figure), x, y)
  }
}

spec fn covers(shape: Shape, x: Int, y: Int) -> Bool {
  shape.left <= x <= shape.right and shape.top <= y <= shape.bottom
}
