// A key that's pressed twice mustn't run on into the show's next step.
import test_tabs { BrowserTab, css, open_tab, wait }
import ./playing { cut_to, load, right_pins }
import ./rules/studio { Studio }

with test_tabs

// Every pin of Matinee 2 is confirmed, and the show's button has the focus.
fn ready_tab() -> BrowserTab {
  tab = open_tab("/")
  tab.set_frame_rate(2)
  studio = Studio(:matinee, 2)
  load(tab, studio, right_pins(studio) + [:check])
  tab.focus("Go live")
  tab
}

fn desk(tab: BrowserTab) -> Text { tab.texts(css("figcaption, .eyebrow, .verdict")).join(", ") }

fn after_two_presses(tab: BrowserTab, key: Str) -> Text {
  tab.press(key)
  wait(100ms)
  tab.press(key)
  wait(1s)
  desk(tab)
}

test "T, Enter or Space pressed twice takes one step of the show" {
  key = each("t", "enter", "space")
  tab = ready_tab()
  expect after_two_presses(tab, key) == "Stand by, Cue 1 of 8"
  tab.press("i")
  expect after_two_presses(tab, key) == "On air: I, Cue 1 of 8, A clean shot!"
  expect after_two_presses(tab, key) == "Stand by, Cue 2 of 8"
}

test "a player who selects a monitor can cut at once" {
  tab = ready_tab()
  tab.click("Go live")
  cut_to(tab, "I")
  wait(1s)
  for key in ["t", "a", "t"] {
    tab.press(key)
    wait(60ms)
  }

  expect desk(tab) == "On air: A, Cue 2 of 8, A clean shot!"
}
