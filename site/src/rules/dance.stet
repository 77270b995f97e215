// Makes up the dance: some scenery, and the marks among it where Pip performs.
import random { Rng }
import ./camera { Camera }
import ./picture { Shape, is_clean, project, shows_whole }
import ./rig { Rig }
import ./stage { Figure, Kind, Spot, StageSpot, stage_radius }

pub table Step | title: Str {
  strut        | "The Strut"
  twirl        | "The Twirl"
  flap         | "The Flap"
  hop          | "The Bunny Hop"
  disco        | "The Disco Point"
  kick         | "The Can-Can"
  leap         | "The Grand Leap"
  bow          | "The Bow"
}

// A cue's position in the dance, which has one for each step.
pub type CueIndex = Int where 0 <= it < Step.all.size

pub data Cue { step: Step, mark: StageSpot }

pub fn Cue.dancer(self) -> Figure { Figure { kind: :dancer, spot: @mark } }

pub data Dance { scenery: List<Figure>, cues: List<Cue> }

pub fn Dance.figures_at(self, cue: Cue) -> List<Figure> { @scenery + [cue.dancer()] }

pub fn Dance.can_be_shot(self, rig: Rig) -> Bool {
  @cues.all(cue => rig.cameras.any(camera => shows_whole(camera, cue.dancer(), @scenery)))
}

const scenery_kinds: List<Kind> = [:column, :column, :column, :red_pole, :blue_pole]

// With more right answers than this, a cue could be guessed.
const most_good_cameras = 3

const tries_for_a_mark = 300

// Some scenery leaves no room for a good dance, and is thrown away.
pub fn Dance.random(rig: Rig, edit rng: Rng) -> Dance {
  claim result.can_be_shot(rig)
  claim result.cues.size == Step.all.size

  loop {
    scenery = random_scenery(edit rng)
    if random_cues(rig, scenery, edit rng) is some(cues) { return Dance { scenery, cues } }
  }
}

// This is none if it falls off the stage.
fn random_spot(edit rng: Rng) -> StageSpot? {
  x = rng.below(2 * stage_radius + 1) - stage_radius
  y = rng.below(2 * stage_radius + 1) - stage_radius
  StageSpot.of(Spot { x, y })
}

fn has_room(figure: Figure, scenery: [Figure]) -> Bool {
  figure.is_on_stage() and scenery.all(other => figure.is_clear_of(other))
}

fn random_scenery(edit rng: Rng) -> List<Figure> {
  var scenery = List<Figure>()
  while scenery.size < scenery_kinds.size {
    spot = random_spot(edit rng) else continue
    figure = Figure { kind: scenery_kinds[scenery.size], spot }
    if has_room(figure, scenery) { scenery.push(figure) }
  }

  scenery
}

fn random_cues(rig: Rig, scenery: [Figure], edit rng: Rng) -> List<Cue>? {
  var cues = List<Cue>()
  for step in Step.all {
    cues.push(try random_cue(step, rig, scenery, cues, edit rng))
  }

  cues
}

fn random_cue(step: Step, rig: Rig, scenery: [Figure], earlier: [Cue], edit rng: Rng) -> Cue? {
  for _ in 0..tries_for_a_mark {
    mark = random_spot(edit rng) else continue
    cue = Cue { step, mark }
    dancer = cue.dancer()
    if not has_room(dancer, scenery) or not is_fresh(dancer, rig, scenery, earlier) { continue }

    good_count = rig.cameras.count(camera => shows_whole(camera, dancer, scenery))
    if 1 <= good_count <= most_good_cameras and is_fair(dancer, rig, scenery) { return cue }
  }

  none
}

// The dancer is somewhere new, and no camera that suited the last cue will do for this one.
fn is_fresh(dancer: Figure, rig: Rig, scenery: [Figure], earlier: [Cue]) -> Bool {
  last = earlier.last() else return true
  earlier.all(cue => dancer.is_clear_of(cue.dancer())) and not rig.cameras.any(camera => {
    shows_whole(camera, dancer, scenery) and shows_whole(camera, last.dancer(), scenery)
  })
}

// A cue mustn't turn on a hair. Some camera has room to spare, and each that misses does so by
// enough to see.
fn is_fair(dancer: Figure, rig: Rig, scenery: [Figure]) -> Bool {
  rig.cameras.any(camera => fits_at(115, camera, dancer, scenery)) and rig.cameras.all(camera => {
    shows_whole(camera, dancer, scenery) or not fits_at(80, camera, dancer, scenery)
  })
}

// Whether the camera would show the whole dancer at this percentage of the real size.
fn fits_at(percent: Int, camera: Camera, dancer: Figure, scenery: [Figure]) -> Bool {
  shape = project(camera, dancer)
  extra = (shape.right - shape.left) * (percent - 100) / 200
  resized = Shape {
    ..shape,
    left: shape.left - extra,
    right: shape.right + extra,
    bottom: shape.bottom + extra,
  }

  is_clean(camera, resized, scenery)
}
