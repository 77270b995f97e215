import ./camera { Camera, Lens }
import ./dance { Cue }
import ./picture { shows_whole }

fn good_cameras(studio: Studio, cue: Cue) -> List<Camera> {
  studio.rig.cameras.filter(camera => shows_whole(camera, cue.dancer(), studio.dance.scenery))
}

fn expect_playable(studio: Studio) {
  for lens in Lens.all {
    expect studio.rig.cameras.count(camera => camera.lens == lens) == 4
  }

  var last_good = List<Camera>()
  for cue in studio.dance.cues {
    good = good_cameras(studio, cue)
    expect 1 <= good.size <= 3
    expect not good.any(camera => last_good.has(camera))
    expect cue.dancer().is_on_stage()
    expect studio.dance.scenery.all(figure => figure.is_clear_of(cue.dancer()))
    last_good = good
  }
}

// The search for a dance isn't proved to end, so this tries every studio that there is.
test "every studio has a dance that needs a cut at each cue" {
  set_time_limit(120s)
  for level in Level.all {
    for number in 1..=last_number { expect_playable(Studio(level, number)) }
  }
}

test "a number always gives the same studio, and the next number gives another" {
  expect Studio(:evening, 7) == Studio(:evening, 7)
  expect Studio(:evening, 7).rig != Studio(:evening, 8).rig
  expect Studio(:evening, 7).rig != Studio(:premiere, 7).rig
}
