// At its true width a pole is a speck on a phone, so its color is written beside it. A ring or an
// arrow would look like more of the pole.
import browser
import ../rules/camera { Camera, position }
import ../rules/stage { Figure, Kind }
import ./marks { Pen }

// A rectangle on the plan, given by its middle and half its size, with `rim` added all round.
pub data Patch { x: F64, y: F64, half_width: F64 = 0.0, half_height: F64 = 0.0, rim: F64 = 0.0 }

// The room between two patches, which is negative if they overlap.
fn Patch.gap_to(self, other: Patch) -> F64 {
  across = (@x - other.x).abs() - @half_width - other.half_width
  down = (@y - other.y).abs() - @half_height - other.half_height
  max(across, 0.0).hypot(max(down, 0.0)) + min(max(across, down), 0.0) - @rim - other.rim
}

pub data Name { word: Text, color: Text, size: F64, patch: Patch }

// These lengths are multiples of the font's size, which is about 10 pixels on a phone. There a
// mount's button covers the most of the plan, and is 34 pixels across.
const mount_button_radius = 1.7

// A word isn't measured, but is given the room that bold lowercase letters usually take. In a wider
// font it's squeezed to fit.
const half_letter_width = 0.28
const half_letter_height = 0.45

table lettering(kind: Kind) -> (Str, Str)? {
  :red_pole  => ("red", "#ff9d96")
  :blue_pole => ("blue", "#9ccbff")
  else       => none
}

// Each name goes on the first side of its pole that's free, and if it can, out of the way from the
// `lit` camera to the dancer. `span` is how many centimeters the plan is across.
pub fn pole_names(scenery: [Figure], dancer: Figure, lit: Camera?, span: Int) -> List<Name> {
  size = 0.03 * F64(span)
  var taken = (scenery + [dancer]).map(it => Patch {
    x: F64(it.spot.x),
    y: F64(it.spot.y),
    rim: F64(it.kind.radius),
  })

  // The inner ring's buttons lie over the plan, and on a phone they almost reach the stage.
  for mount in 1..=12 {
    (x, y) = position(mount)
    taken.push(Patch { x: F64(x), y: F64(y), rim: mount_button_radius * size })
  }

  view = lit.map(camera => sight_line(camera, dancer)) else []
  var names = List<Name>()
  for pole in scenery {
    (word, color) = lettering(pole.kind) else continue
    patch = places_beside(pole, word, size)
        .max_by(it => (room(it, taken, enough: 8.0), room(it, view, enough: 0.0)))
      else panic("a pole has sides")
    taken.push(patch)
    names.push(Name { word, color, size, patch })
  }

  names
}

// A row of discs that widens from the camera to the dancer's wings.
fn sight_line(camera: Camera, dancer: Figure) -> List<Patch> {
  (x, y) = position(camera.mount)
  List.filled_by(24, step => {
    share = F64(step) / 24.0
    Patch {
      x: F64(x) + F64(dancer.spot.x - x) * share,
      y: F64(y) + F64(dancer.spot.y - y) * share,
      rim: F64(dancer.kind.radius) * share,
    }
  })
}

fn places_beside(pole: Figure, word: Str, size: F64) -> List<Patch> {
  half_width = half_letter_width * size * F64(word.size)
  half_height = half_letter_height * size
  [(1, 0), (-1, 0), (0, 1), (0, -1), (1, 1), (-1, 1), (1, -1), (-1, -1)].map(((right, down)) => {
    gap = (F64(pole.kind.radius) + 0.25 * size) / F64(right).hypot(F64(down))
    Patch {
      x: F64(pole.spot.x) + F64(right) * (gap + half_width),
      y: F64(pole.spot.y) + F64(down) * (gap + half_height),
      half_width,
      half_height,
    }
  })
}

// The least room between a patch and the others. Any more than `enough` is no better.
fn room(patch: Patch, others: [Patch], enough: F64) -> F64 {
  min(others.map(other => patch.gap_to(other)).min() else enough, enough)
}

pub fn paint_name(pen: Pen, name: Name) {
  Patch { x, y, half_width, .. } = name.patch
  pen.font = "600 {name.size}px system-ui, sans-serif"
  pen.text_align = :center
  pen.text_baseline = :middle
  pen.line_width = 0.2 * name.size
  pen.stroke_style = "#131727"
  pen.stroke_text(name.word, x, y, 2.0 * half_width)
  pen.fill_style = name.color
  pen.fill_text(name.word, x, y, 2.0 * half_width)
}
