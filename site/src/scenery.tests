// The player rules cameras out by what stands in their way on the plan.
import random
import test_tabs { BrowserTab, open_tab, wait }
import ./pinhole { radius }
import ./plan_ruler { Ruler, measure_plan }
import ./playing { cut_to, load, perform, right_pins, selected, skip_to_cue }
import ./rules/level { Level }
import ./rules/studio { Studio, last_number }

with test_tabs

// Which of the scenery's paints is at this point of the plan, in centimeters.
fn paint_at(plan: Ruler, x: F64, y: F64) -> Text? {
  color = plan.color_at(x, y)
  paints = [
    ("red", 240, 64, 60), ("blue", 47, 139, 255), ("white", 247, 243, 234), ("gold", 224, 181, 82),
  ]
  paints.first_where(
    ((_, r, g, b)) => (r - color.r).abs() + (g - color.g).abs() + (b - color.b).abs() < 30
  )?.0
}

// B is on mount 5, at (280, 485), and its bar's left end is at (-343, -45). The blue pole is at
// (95, 348), and the red at (-204, -221).
test "a clean shot's line passes the pole beside it, and on a phone both poles show" {
  tab = open_tab("/")
  tab.set_frame_rate(2)
  tab.resize(each(1280, 375), 800)
  studio = Studio(:evening, 107)
  load(tab, studio, right_pins(studio) + [:check, :go_live, :cut_to(6), :next_cue])
  tab.click("Monitor B")
  plan = measure_plan(tab, :evening)
  for percent in 24..=32 {
    share = F64(percent) / 100.0
    expect paint_at(plan, 280.0 - 623.0 * share, 485.0 - 530.0 * share) is none
  }

  expect paint_at(plan, 95.0, 348.0) == "blue"
  expect paint_at(plan, -204.0, -221.0) == "red"
  cut_to(tab, "B")
  expect tab.is_visible("A clean shot!")
}

const pale_red = (255, 157, 150)
const pale_blue = (156, 203, 255)

// How many of 24 points in a row have a name's pale red or blue. The row is 96 cm long.
fn tinted_count(plan: Ruler, x: F64, y: F64, tint: (Int, Int, Int)) -> Int {
  List.filled_by(24, i => x + 4.0 * F64(i)).count(across => {
    color = plan.color_at(across, y)
    (Int(color.r), Int(color.g), Int(color.b)) == tint
  })
}

// The line from A passes to the right of the red pole, and the line from B to the right of the
// blue.
test "on a phone, each pole's color is written beside it, out of the selected camera's way" {
  tab = open_tab("/")
  tab.resize(375, 800)
  skip_to_cue(tab, Studio(:evening, 107), 2)
  plan = measure_plan(tab, :evening)
  expect tinted_count(plan, -175.0, -221.0, pale_red) == 0
  expect tinted_count(plan, -322.0, -267.0, pale_red) > 0
  expect tinted_count(plan, 125.0, 348.0, pale_blue) > 0
  tab.click("Monitor B")
  expect tinted_count(plan, -175.0, -221.0, pale_red) > 0
  expect tinted_count(plan, -40.0, 348.0, pale_blue) > 0
  expect tinted_count(plan, 125.0, 348.0, pale_blue) == 0
}

// A pixel of the canvas is up to 1.5 cm, so this looks a little to each side of the true edge.
fn expect_true_widths(tab: BrowserTab, studio: Studio) {
  plan = measure_plan(tab, studio.level)
  for figure in studio.dance.scenery {
    for (right, down) in [(1.0, 0.0), (0.0, 1.0), (-1.0, 0.0), (0.0, -1.0)] {
      is_painted = [-4.0, 3.0].map(beyond => {
        reach = radius(figure.kind) + beyond
        (x, y) = (F64(figure.spot.x) + right * reach, F64(figure.spot.y) + down * reach)
        paint_at(plan, x, y) is not none
      })

      expect is_painted == [true, false]
    }
  }
}

test "each piece of scenery takes up just its true width, at a cue, after the cut and in the replay" {
  set_time_limit(120s)
  level = each(Level.all)
  var rng = random.new(Int(level))
  studio = Studio(level, 1 + rng.below(last_number))
  tab = open_tab("/")
  skip_to_cue(tab, studio, 8)
  expect_true_widths(tab, studio)
  cut_to(tab, "A")
  expect_true_widths(tab, studio)
  tab.click("Wrap up")
  tab.click("Replay")
  expect_true_widths(tab, studio)
}

// What's on the plan of Evening 107, after the show or in the replay of its first cue. D is on
// mount 23 and G on 19, and a camera whose view is lit has a yellow stub. As a prop, a pole's color
// reaches further than its true edge.
fn features(plan: Ruler) -> List<Text> {
  found: List<(Text, Bool)> = [
    ("D's view", has_yellow(plan, -372.0, -645.0) and plan.is_lit(-195.0, 338.0)),
    ("G's view", has_yellow(plan, -372.0, 645.0) and plan.is_dark(-195.0, 338.0)),
    ("Pip", plan.color_at(0.0, 10.0).r > 190 and plan.color_at(0.0, 10.0).b < 90),
    ("props", paint_at(plan, -133.0, 0.0) == "red" and paint_at(plan, 133.0, 0.0) == "blue"),
    (
      "columns",
      [(43.0, -39.0), (117.0, 92.0), (116.0, -194.0)].any(
        ((x, y)) => paint_at(plan, x, y) == "gold"
      ),
    ),
    ("bar", has_yellow(plan, -62.0, 265.0)),
    ("red", tinted_count(plan, -175.0, -221.0, pale_red) > 0),
    ("blue", tinted_count(plan, 125.0, 348.0, pale_blue) > 0),
  ]
  found.filter(it => it.1).map(it => it.0)
}

fn has_yellow(plan: Ruler, x: F64, y: F64) -> Bool {
  color = plan.color_at(x, y)
  (color.r, color.g, color.b) == (255, 216, 61)
}

test "after the show the plan has the props, and in the replay the scenery and the camera on air" {
  set_time_limit(120s)
  tab = open_tab("/")
  tab.set_frame_rate(2)
  studio = Studio(:evening, 107)
  load(tab, studio, right_pins(studio) + [:check, :go_live])
  perform(tab, ["G", "A", "A", "A", "A", "A", "A", "A"])
  tab.click("Monitor D")
  plan = measure_plan(tab, :evening)
  expect features(plan) == ["D's view", "Pip", "props"]
  tab.click("Replay")
  wait(1s)
  expect features(plan) == ["G's view", "columns", "bar", "red", "blue"] and selected(tab) == "D"
  tab.click("Stop")
  expect features(plan) == ["D's view", "Pip", "props"]
}
