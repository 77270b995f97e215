import test_tabs { BrowserTab, TestColor, css, open_tab, wait }
import ./matinee_1
import ./plan_ruler { measure_plan }
import ./playing { cut_to, load, pin, right_pins, skip_to_cue, spent_flashes }
import ./rules/game { Move }
import ./rules/studio { Studio }

with test_tabs

fn outcome(tab: BrowserTab) -> List<Text> { tab.texts(css(".verdict, .advice")) }

test "on Tour, a wrong aim is reason enough to ask before the show, and is named after a miss" {
  studio = Studio(:tour, 270)
  slips: List<Move> = [:set_aim(0, :middle), :check, :set_aim(0, :right), :check]
  tab = open_tab("/")
  tab.set_frame_rate(2)
  load(tab, studio, right_pins(studio) + slips + spent_flashes(3))
  tab.click("Go live")
  tab.click("Start the show")
  cut_to(tab, "A")
  expect outcome(tab)
    == ["Pip is out of the frame.", "J or L had the shot. Your pin for A is wrong."]
}

// The first mark is 3 m to the left of the middle, in line with mount 3 and clear of the scenery
// from mount 1.
test "either camera that shows the whole of Pip is accepted" {
  set_time_limit(120s)
  for (choice, other) in [("C", "L"), ("L", "C")] {
    tab = open_tab("/", browser: choice)
    tab.set_frame_rate(4)
    matinee_1.go_live(tab)
    expect tab.count(css(".wall canvas[aria-label='No picture']")) == 12
    tab.click("Monitor {choice}")
    tab.double_click("Cut to {choice}")
    expect outcome(tab) == ["A clean shot!", "{other} would have done too."]
    expect tab.texts(css(".monitor.on-air .letter")) == [choice]
    expect tab.name_of(css(".desk canvas")) == tab.name_of(css(".monitor.on-air canvas"))
    expect tab.texts(css(".tag")).join(", ")
      == "Cut off, No Pip, Clean, No Pip, Cut off, No Pip, Blocked, Cut off, No Pip, Blocked, Cut off, Clean"
  }
}

test "a miss says what went wrong, and a wrong pin doesn't spoil a good cut" {
  tab = open_tab("/")
  tab.set_frame_rate(4)
  matinee_1.pin_all(tab)
  pin(tab, "B", 7, "Wide")
  pin(tab, "F", 11, "Tight")
  tab.click("Go live")
  tab.click("Start the show")
  cut_to(tab, "B")
  expect outcome(tab)
    == ["Pip is out of the frame.", "C or L had the shot. Your pin for B is wrong."]
  tab.click("Next cue")
  expect tab.is_visible("Cue 2 of 8") and tab.is_visible("The Twirl") and outcome(tab).is_empty()
  cut_to(tab, "F")
  expect outcome(tab) == ["A clean shot!", "No other camera had it."]
  expect tab.texts(css(".toolbar li")) == ["B", "F", "3", "4", "5", "6", "7", "8"]
  expect tab.texts(css(".toolbar li.missed")) == ["B"]
}

// On G, Pip is partly outside the frame, and the rest is behind a column. On F, a column reaches
// just to the frame's edge, which counts as inside.
test "scenery over Pip is the reason for a miss, even if the frame cuts Pip off too" {
  set_time_limit(120s)
  tab = open_tab("/")
  skip_to_cue(tab, Studio(:matinee, 2), 6)
  cut_to(tab, "G")
  expect outcome(tab) == ["The scenery is in the way.", "A had the shot."]
  expect not tab.name_of(css(".desk canvas")).contains("Pip")
  tags = tab.texts(css(".tag"))
  expect tags.join(", ")
    == "Clean, Blocked, Cut off, Blocked, Cut off, Blocked, Blocked, Blocked, Blocked, Blocked, Blocked, No Pip"

  // The replay gives each cue 3.2 seconds.
  for _ in 0..2 {
    tab.click("Next cue")
    cut_to(tab, "A")
  }

  tab.click("Wrap up")
  tab.click("Replay")
  wait(17.6s)
  expect tab.is_visible("Replay: G") and tab.texts(css(".tag")) == tags
}

// On K, the blue pole is over the wing that's outside the frame. On J, a pole is inside it.
test "scenery that meets Pip only outside the frame isn't the reason for a miss" {
  tab = open_tab("/")
  skip_to_cue(tab, Studio(:matinee, 1), 1)
  cut_to(tab, "K")
  expect outcome(tab) == ["The frame cuts Pip off.", "C or L had the shot."]
  expect tab.texts(css(".tag"))[9..] == ["Blocked", "Cut off", "Clean"]
}

fn is_yellow(color: TestColor) -> Bool { color.r > 190 and color.g > 130 and color.b < 90 }

// The point is given in shares of the desk's screen.
fn is_yellow_on_air(tab: BrowserTab, across: F64, down: F64) -> Bool {
  screen = css(".desk canvas")
  box = tab.bounding_box(screen)
  is_yellow(tab.color_at(screen, across * box.width, down * box.height))
}

// From mount 3, Pip is 863 cm away and dead ahead, so a centimeter is 3.44 of the frame's units.
test "Pip is drawn on the cue's mark, and dances" {
  set_time_limit(120s)
  tab = open_tab("/")
  tab.set_frame_rate(20)
  matinee_1.go_live(tab)
  expect is_yellow(measure_plan(tab, :matinee).color_at(-303.0, -7.0))
  cut_to(tab, "L")
  expect is_yellow_on_air(tab, 0.515, 0.41) and not is_yellow_on_air(tab, 0.63, 0.352)

  // A quarter of the way round the spin, both wings are spread across the frame.
  wait(2.45s)
  expect is_yellow_on_air(tab, 0.63, 0.352) and is_yellow_on_air(tab, 0.4, 0.352)
}
