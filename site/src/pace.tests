// A key that's pressed twice mustn't run on into the show's next step.
import random
import test_tabs { BrowserTab, css, open_tab, role, wait }
import ./playing { cut_to, load, right_pins, saved_in }
import ./rules/game { Move }
import ./rules/studio { Studio }

with test_tabs

// Every pin of Matinee 2 is confirmed, and the show's button has the focus.
fn ready_tab() -> BrowserTab {
  tab = open_tab("/")
  tab.set_frame_rate(2)
  studio = Studio(:matinee, 2)
  load(tab, studio, right_pins(studio) + [:check])
  tab.focus("Go live")
  tab
}

fn desk(tab: BrowserTab) -> Text { tab.texts(css("figcaption, .eyebrow, .verdict")).join(", ") }

fn after_two_presses(tab: BrowserTab, key: Str) -> Text {
  tab.press(key)
  wait(100ms)
  tab.press(key)
  wait(1s)
  desk(tab)
}

test "T, Enter or Space pressed twice takes one step of the show" {
  key = each("t", "enter", "space")
  tab = ready_tab()
  expect after_two_presses(tab, key) == "Stand by, Cue 1 of 8"
  tab.press("i")
  expect after_two_presses(tab, key) == "On air: I, Cue 1 of 8, A clean shot!"
  expect after_two_presses(tab, key) == "Stand by, Cue 2 of 8"
}

test "a player who selects a monitor can cut at once" {
  tab = ready_tab()
  tab.click("Go live")
  cut_to(tab, "I")
  wait(1s)
  for key in ["t", "a", "t"] {
    tab.press(key)
    wait(60ms)
  }

  expect desk(tab) == "On air: A, Cue 2 of 8, A clean shot!"
}

const button = ".show-button"

// Going live is the first step, and wrapping up the 17th. One more asks about the next show.
fn steps_taken(tab: BrowserTab) -> Int {
  saved_in(tab).moves.count(move => move is :go_live | :cut_to(_) | :next_cue)
    + tab.count(role(:dialog, "New show"))
}

fn step_in_another_tab(tab: BrowserTab, steps: Int) {
  move: Move = if steps == 0 { :go_live } else if steps % 2 == 1 { :cut_to(0) } else { :next_cue }
  load(tab, Studio(:matinee, 2), saved_in(tab).moves + [move])
}

test "however a show is played, a key is ignored just when it comes too soon after a step" {
  set_time_limit(240s)
  var rng = random.new(each(0..4))
  tab = ready_tab()
  var steps = 0, wait_left = 0ms, ignored_count = 0
  while steps < 18 {
    var is_step = false
    match rng.below(20) {
      0..=8 => {
        tab.press_in(css(button), ["t", "enter", "space"][rng.below(3)])
        if wait_left > 0ms { ignored_count += 1 } else { is_step = true }
      }
      9..=14 => {
        time = [120ms, 240ms, 480ms, 540ms][rng.below(4)]
        wait(time)
        wait_left -= time
      }
      15 => {
        if rng.below(2) == 0 { tab.click(css(button)) } else { tab.tap(css(button)) }
        is_step = true
      }
      16 if steps < 17 => {
        step_in_another_tab(tab, steps)
        is_step = true
      }
      else => {
        match rng.below(3) {
          0 => tab.press("a")
          1 => tab.click("Monitor B")
          else => tab.click("Mount 8")
        }

        wait_left = 0ms
      }
    }

    if is_step {
      steps += 1
      wait_left = 500ms
    }

    expect steps_taken(tab) == steps
  }

  expect ignored_count >= 5
}

test "a Space that's held across either end of the wait takes no step" {
  tab = ready_tab()
  tab.key_down("space")
  tab.press("t")
  tab.key_up("space")
  expect steps_taken(tab) == 1

  tab.key_down("space")
  wait(1s)
  tab.key_repeat("space")
  tab.key_up("space")
  expect steps_taken(tab) == 1

  // Any other is a press like the rest, however long it's held.
  tab.key_down("space")
  tab.key_repeat("space")
  tab.key_up("space")
  expect steps_taken(tab) == 2
}

test "the wait starts when the question about going live is answered, and not after a reload" {
  tab = ready_tab()
  load(tab, Studio(:matinee, 2), right_pins(Studio(:matinee, 2)))
  tab.press("t")
  wait(1s)
  tab.press_in("Start the show", "enter")
  for key in ["enter", "t"] { tab.press(key) }
  expect steps_taken(tab) == 1
  tab.reload()
  tab.press("t")
  expect steps_taken(tab) == 2
}
