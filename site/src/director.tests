import test_tabs { css, open_tab }
import ./matinee_1
import ./playing { pin, put }

with test_tabs

test "the director follows the setup, and counts what's left" {
  tab = open_tab("/")
  director = css("#director")
  expect tab.has_text(director, "then flash the lights")
  tab.click("Flash the lights")
  expect tab.has_text(director, "Select a monitor")
  expect tab.texts(director)[0].ends_with("Then choose its lens.")
  tab.press_in("Move Pip", "up")
  expect tab.has_text(director, "still show the last flash")
  tab.click("Show flash 1")
  pin(tab, "A", 10, "Wide")
  expect tab.texts(director)[0].starts_with("11 monitors to go.")
  tab.click("Check the pins")
  expect tab.texts(director)[0].starts_with("1 pin is wrong.")
  matinee_1.pin_all(tab)
  expect tab.has_text(director, "They're all pinned.")
  tab.click("Check the pins")
  expect tab.has_text(director, "all twelve confirmed")
}

test "on Tour, the director says what to do about an empty monitor, until the flashes run out" {
  tab = open_tab("/?level=tour&studio=270")
  tip = "Only floor on a monitor? Move props to the edge and flash again."
  director = css("#director")
  tab.click("Flash the lights")
  expect tab.has_text(director, tip) and tab.has_text(director, "Then choose its lens and aim.")
  pin(tab, "A", 6, "Tight")
  tab.click("Check the pins")
  expect tab.has_text(director, tip) and tab.has_text(director, "1 pin is wrong.")
  for _ in 0..2 {
    tab.press_in("Move Pip", "up")
    expect tab.has_text(director, tip)
    tab.click("Flash the lights")
  }

  expect not tab.has_text(director, "floor")
}

// A is really on mount 6, and medium.
test "with the only check spent, the director counts down the pins and then says to go live" {
  tab = open_tab("/?level=premiere&studio=5")
  director = css("#director")
  tab.click("Flash the lights")
  pin(tab, "A", 6, "Medium")
  tab.click("Check the pins")
  for index, monitor in ["B", "C", "D", "E", "F", "G", "H", "I", "J", "K"] {
    put(tab, monitor, 13 + index)
  }

  expect tab.texts(director) == ["1 monitor to go. Every check covers all the pins on the plan."]
  put(tab, "L", 1)
  expect tab.texts(director) == ["There are no checks left. Take one last look, and go live."]
}
