import test_tabs { css, open_tab, role, wait }
import ./matinee_1

with test_tabs

test "a monitor can be pinned and checked from the keyboard" {
  tab = open_tab("/")
  for key in ["shift+f", "c", "1"] { tab.press(key) }
  tab.press_in("Mount 1", "enter")
  tab.press("n")
  tab.press_in("Mount 2", "enter")
  expect tab.texts(css(".tag")) == ["1 Wide", "2 Medium"]
  for key in ["u", "shift+c", "c"] { tab.press(key) }
  expect tab.texts(css(".tag")) == ["1 Wide"] and tab.is_visible("Confirmed")
  expect tab.texts(css("#flashes-left, #checks-left")) == ["4 left", "2 left"]
}

test "4, 5 and 6 set the aim on Tour, and do nothing on another level" {
  tab = open_tab("/?level=tour&studio=1")
  tab.press_in("Mount 1", "enter")
  for (key, aim) in [("4", "Left"), ("6", "Right"), ("5", "Middle")] {
    tab.press(key)
    expect tab.texts(css(".tag")) == ["1 Medium {aim}"]
  }

  other = open_tab("/?level=evening&studio=1", browser: "another")
  other.press_in("Mount 1", "enter")
  before = other.screen()
  other.press("4")
  expect other.screen() == before
}

test "a key that's held down makes one cut" {
  tab = open_tab("/")
  tab.set_frame_rate(2)
  matinee_1.go_live(tab)
  tab.press("c")
  tab.key_down("t")
  wait(1s)
  for _ in 0..3 { tab.key_repeat("t") }
  expect tab.is_visible("On air: C") and tab.is_visible("Cue 1 of 8")
  tab.key_up("t")

  tab.focus("Next cue")
  tab.key_down("enter")
  wait(1s)
  for _ in 0..3 { tab.key_repeat("enter") }
  expect tab.is_visible("Stand by") and tab.is_visible("Cue 2 of 8")
}

test "the keys don't reach the game from behind a dialog" {
  tab = open_tab("/")
  tab.press("?")
  expect tab.is_visible(role(:dialog, "How to play"))
  tab.press("shift+f")
  tab.press("escape")
  expect not tab.is_visible(role(:dialog, "How to play"))
  expect tab.texts(css("#flashes-left")) == ["5 left"]
}
