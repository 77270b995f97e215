// Plays cues as the page says to, going by nothing but the colors on the plan.
import math { tau }
import test_tabs { BrowserTab, css, open_tab }
import ./playing { cut_to, skip_to_cue }
import ./rules/level { Level }
import ./rules/stage { Spot }
import ./rules/studio { Studio, StudioNumber }

with test_tabs

// Selects the monitor that's pinned on `mount`, and looks for light all round the circle at `mark`.
fn looks_clean(tab: BrowserTab, studio: Studio, mark: Spot, mount: Int) -> Bool {
  tab.click("Mount {mount}")
  span = if studio.level == :matinee { 1344.0 } else { 2016.0 }
  size = tab.bounding_box(css("#plan")).width
  List.filled_by(12, hour => tau * F64(hour) / 12.0).all(angle => {
    x = F64(mark.x) + 60.0 * angle.cos()
    y = F64(mark.y) + 60.0 * angle.sin()
    tab.color_at(css("#plan canvas"), (x / span + 0.5) * size, (y / span + 0.5) * size).r > 85
  })
}

// A is on mount 7. D, on mount 1, has a column over one wing, and C, on 8, is too near for the
// feet.
test "the plan points to the one camera that has the shot" {
  tab = open_tab("/")
  studio = Studio(:matinee, 2)
  skip_to_cue(tab, studio, 6)
  mark = studio.dance.cues[5].mark
  expect [7, 1, 8].map(mount => looks_clean(tab, studio, mark, mount)) == [true, false, false]
  cut_to(tab, "A")
  expect tab.texts(css(".verdict, .advice")) == ["A clean shot!", "No other camera had it."]
}

type CueNumber = Int where 1 <= it <= 8

test "on a phone, the plan agrees with the wall about every camera" (
  level: Level,
  number: StudioNumber,
  cue: CueNumber,
) {
  set_time_limit(120s)
  tab = open_tab("/")
  tab.resize(360, 740)
  studio = Studio(level, number)
  skip_to_cue(tab, studio, cue)
  cut_to(tab, "A")
  mark = studio.dance.cues[cue - 1].mark
  expect studio.rig.cameras.map(camera => looks_clean(tab, studio, mark, camera.mount))
    == tab.texts(css(".tag")).map(tag => tag == "Clean")
}
