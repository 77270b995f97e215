import crc
import ../pinhole { sight_of }
import ./camera { Aim, Camera, Lens }
import ./dance { Cue }
import ./layout { Layout }
import ./picture { lost_stretches, project, shows_whole }

fn good_cameras(studio: Studio, cue: Cue) -> List<Camera> {
  studio.rig.cameras.filter(camera => shows_whole(camera, cue.dancer(), studio.dance.scenery))
}

// Pip's wings sweep at least nine tenths of the dancer's width, and Pip's feet touch the floor. So
// a camera that misses some of that has really lost part of Pip.
fn misses_plainly(studio: Studio, camera: Camera, cue: Cue) -> Bool {
  shape = project(camera, cue.dancer())
  margin = (shape.right - shape.left) / 20
  (left, right) = (shape.left + margin, shape.right - margin)
  left < -800 or right > 800 or shape.bottom > 600 or studio.dance.scenery.any(figure => {
    other = project(camera, figure)
    other.depth < shape.depth and other.left < right and left < other.right
  })
}

// The longest stretch of Pip's wingspan that the plan would darken, in centimeters.
fn longest_loss(studio: Studio, camera: Camera, cue: Cue) -> Int {
  shape = project(camera, cue.dancer())
  lost = lost_stretches(camera, shape, studio.dance.scenery)
  lost.map(it => (it.right - it.left + 1) * 140 / (shape.right - shape.left + 1)).max() else 0
}

fn expect_playable(studio: Studio) {
  for lens in Lens.all {
    expect studio.rig.cameras.count(camera => camera.lens == lens) == 4
  }

  var last_good = List<Camera>()
  for index, cue in studio.dance.cues {
    good = good_cameras(studio, cue)
    expect 1 <= good.size <= 3
    expect not good.any(camera => last_good.has(camera))
    expect cue.dancer().is_on_stage()
    expect studio.dance.scenery.all(figure => figure.is_clear_of(cue.dancer()))
    expect studio.dance.cues[..index].all(earlier => earlier.dancer().is_clear_of(cue.dancer()))
    expect studio.rig.cameras.all(camera => good.has(camera) or misses_plainly(studio, camera, cue))
    expect studio.rig.cameras.all(
      camera => good.has(camera) or longest_loss(studio, camera, cue) >= 13
    )
    last_good = good
  }
}

// The search for a dance isn't proved to end, so this tries every studio that there is.
test "every studio has a dance that needs a cut at each cue" {
  set_time_limit(480s)
  for level in Level.all {
    for number in 1..=last_number { expect_playable(Studio(level, number)) }
  }
}

// By the model, every prop is outside one side of the frame or the other.
fn starts_with_no_prop(camera: Camera) -> Bool {
  Layout().figures().all(figure => {
    sight = sight_of(camera, figure)
    sight.inset(sight.middle.clamp(-800.0, 800.0)) < 0.0
  })
}

test "every Tour studio has four cameras for each aim, and four or more that start with no prop" {
  set_time_limit(120s)
  var seen = Set<Camera>()
  for number in 1..=last_number {
    cameras = Studio(:tour, number).rig.cameras
    expect Aim.all.map(aim => cameras.count(camera => camera.aim == aim)) == [4, 4, 4]
    expect cameras.count(starts_with_no_prop) >= 4
    for camera in cameras { seen.add(camera) }
  }

  // No mount or lens rules out an aim.
  expect seen.size == 24 * 3 * 3
}

test "a number always gives the same studio, and the next number gives another" {
  expect Studio(:evening, 7) == Studio(:evening, 7)
  expect Studio(:evening, 7).rig != Studio(:evening, 8).rig
  expect Studio(:evening, 7).rig != Studio(:premiere, 7).rig
}

// A studio's cameras, scenery and marks, and the mounts that each cue accepts.
fn puzzle(studio: Studio) -> Text {
  cameras = studio.rig.cameras.map(it => {
    "{it.mount} {it.lens.name}{if it.aim == :middle { "" } else { " {it.aim.name}" }}"
  })

  scenery = studio.dance.scenery.map(it => "{it.kind.name} {it.spot.x} {it.spot.y}")
  cues = studio.dance.cues.map(cue => {
    accepted = good_cameras(studio, cue).map(it => "{it.mount}")
    "{cue.step.name} {cue.mark.x} {cue.mark.y} {accepted.join(" ")}"
  })

  (cameras + scenery + cues).join(", ")
}

fn checksum(level: Level) -> u32 {
  var sum: u32 = 0
  for number in 1..=last_number { sum = crc.crc32(sum, puzzle(Studio(level, number))) }
  sum
}

// A save or a link names its studio only by level and number, so these sums must never change.
test "every studio is the puzzle that it was when the game came out" {
  set_time_limit(120s)
  expect Level.all.map(checksum) == [1699871940, 420469768, 1220849630, 1146334542]
}
