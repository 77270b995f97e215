// Nearer things hide farther ones. This finds where two figures overlap, by the model, and reads
// the monitor's pixels there.
import random
import test_tabs { BrowserTab, TestColor, css, open_tab, wait }
import ./drawing/choreography { pose_at }
import ./drawing/puppet { Pose, Stroke, strokes }
import ./pinhole { Sight, sight_of }
import ./playing { cut_to, load, skip_to_cue }
import ./rules/camera { Camera }
import ./rules/game { Move }
import ./rules/layout { Prop }
import ./rules/level { Level }
import ./rules/record { restore }
import ./rules/stage { Figure, Kind, Spot }
import ./rules/studio { Studio, last_number }

with test_tabs

// Edges are rounded and smoothed, so a probe keeps this far from them. It's two of a monitor's
// pixels.
const margin = 7.0

// A point of a frame, and the nearest two figures that are there.
data Probe { x: F64, y: F64, front: Kind, back: Kind }

// A figure is `plain` where it's sure to have its own color, and not on an edge or a white stripe.
type Cover = clear | unsure | plain

fn cover_by_cylinder(sight: Sight, x: F64, y: F64) -> Cover {
  if sight.inset(x) < -margin or y > sight.floor + margin { return :clear }

  // Each 50 cm of a pole starts with 25 of its color. Above 275, a column has a gold cap.
  height = (sight.floor - y) / sight.scale
  slack = margin / sight.scale
  is_colored = if sight.kind == :column {
    slack < height < 275.0
  } else {
    height < 250.0 and slack < height.floor_mod(50.0) < 25.0 - slack
  }

  if sight.inset(x) > margin and is_colored { :plain } else { :unsure }
}

fn cover_by_pip(sight: Sight, limbs: [Stroke], x: F64, y: F64) -> Cover {
  var cover = Cover.clear
  if sight.inset(x) < -margin { return cover }
  for limb in limbs {
    (from, to) = (sight.point(limb.from.0, limb.from.1), sight.point(limb.to.0, limb.to.1))
    inset = limb.radius * sight.scale - distance_to_line(x, y, from, to)
    if inset < -margin { continue }
    if limb.paint is not :feather | :wing { return :unsure }
    if inset > margin { cover = :plain } else if cover == :clear { cover = :unsure }
  }

  cover
}

fn distance_to_line(x: F64, y: F64, from: (F64, F64), to: (F64, F64)) -> F64 {
  (dx, dy) = (to.0 - from.0, to.1 - from.1)
  share = ((x - from.0) * dx + (y - from.1) * dy) / max(dx * dx + dy * dy, 0.001)
  along = share.clamp(0.0, 1.0)
  (from.0 + along * dx - x).hypot(from.1 + along * dy - y)
}

fn is_pip(kind: Kind) -> Bool { kind is :mascot | :dancer }

// The leftmost and rightmost points at which each figure is plainly in front of each other one.
// Where Pip is one of them, those are often on a wing.
fn probes(camera: Camera, figures: [Figure], pose: Pose) -> List<Probe> {
  sights =
    figures.map(figure => sight_of(camera, figure)).sorted_by(sight => sight.depth.to_int_clamped())
  pip = sights.first_where(sight => is_pip(sight.kind)) else panic("Pip is missing")
  limbs = strokes(pose, pip.to_camera.0, pip.to_camera.1)
  var ends = Map<(Int, Int), List<Probe>>()
  for across in -790..=790 by 5 {
    x = F64(across)
    if sights.count(sight => sight.inset(x) > 0.0) < 2 { continue }
    for down in -590..=590 by 10 {
      y = F64(down)
      covers = sights.map(sight => if is_pip(sight.kind) {
        cover_by_pip(sight, limbs, x, y)
      } else {
        cover_by_cylinder(sight, x, y)
      })

      front = covers.find_where(cover => cover != :clear) else continue
      back = front + 1 + (covers[front + 1..].find(:plain) else continue)
      if covers[front] != :plain or sights[front].kind == sights[back].kind { continue }

      // Rounding may decide the order of two that are all but side by side.
      if sights[back].depth - sights[front].depth < 2.0 { continue }
      edit found = ends.get_or_insert((front, back), [])
      found.truncate(min(found.size, 1))
      found.push(Probe { x, y, front: sights[front].kind, back: sights[back].kind })
    }
  }

  ends.values().flat_map(found => found)
}

fn has_color_of(kind: Kind, color: TestColor) -> Bool {
  TestColor { r, g, b, .. } = color
  match kind {
    :mascot | :dancer => r > 190 and g > 130 and b < 90
    :red_pole => r > 120 and g < 80 and b < 80
    :blue_pole => r < 60 and g > 70 and b > 140
    :column => g > 80 and g < r < b and b - g > 20
  }
}

// Returns the probes that it read, so that a test can tell that there were some.
fn expect_nearer_in_front(
  tab: BrowserTab,
  studio: Studio,
  figures: [Figure],
  pose: Pose,
) -> List<Probe> {
  var all = List<Probe>()
  for monitor, camera in studio.rig.cameras {
    canvas = css(".monitor:nth-child({monitor + 1}) canvas")
    box = tab.bounding_box(canvas)
    for probe in probes(camera, figures, pose) {
      color = tab.color_at(
        canvas,
        (probe.x / 1600.0 + 0.5) * box.width,
        (probe.y / 1200.0 + 0.5) * box.height,
      )
      expect has_color_of(probe.front, color)
      all.push(probe)
    }
  }

  all
}

test "wherever the props stand, a flash shows the nearer of two in front" {
  set_time_limit(120s)
  is_tour = each(false, true)
  tab = open_tab("/")
  var rng = random.new(1), pairs = Set<(Kind, Kind)>()
  for _ in 0..12 {
    studio =
      Studio(if is_tour { :tour } else { Level.all[rng.below(3)] }, 1 + rng.below(last_number))
    var moves = List<Move>()
    for prop in Prop.all {
      moves.push(:place(prop, Spot { x: rng.below(301) - 150, y: rng.below(301) - 150 }))
    }

    moves.push(:flash)
    load(tab, studio, moves)
    figures = restore(studio, moves).layout.figures()
    for probe in expect_nearer_in_front(tab, studio, figures, Pose {}) {
      pairs.add((probe.front, probe.back))
    }
  }

  // Each prop has been in front of each of the others.
  expect pairs.size == 6
}

// This draws a studio for each step, and looks twice during its own move and once during the spin.
test "all through each step, Pip hides the scenery behind and is hidden by the scenery in front" {
  set_time_limit(120s)
  cue = each(1..=8)
  var rng = random.new(cue)

  // Fewer cameras see Pip on Tour, so its studio is chosen to have both overlaps at every cue.
  (level, number) = each((Level.all[cue % 3], 1 + rng.below(last_number)), (:tour, 8))
  studio = Studio(level, number)
  (step, mark) = (studio.dance.cues[cue - 1].step, studio.dance.cues[cue - 1].mark)
  figures = studio.dance.scenery + [Figure { kind: :dancer, spot: mark }]
  tab = open_tab("/")
  skip_to_cue(tab, studio, cue)
  tab.set_frame_rate(4)
  cut_to(tab, "A")

  // The page's clock moves only while the test waits, so the pose at each frame is known.
  var seconds = 0.0, seen = List<Probe>()
  for quarters in [3, 2, 5] {
    wait(250ms * quarters)
    seconds += F64(quarters) / 4.0
    seen.append(expect_nearer_in_front(tab, studio, figures, pose_at(step, seconds)))
  }

  expect seen.any(probe => is_pip(probe.front)) and seen.any(probe => is_pip(probe.back))
}
