import test_tabs { css, open_tab }
import ./playing { pin, pin_all }

with test_tabs

test "the director follows the setup, and counts what's left" {
  tab = open_tab("/")
  director = css("#director")
  expect tab.has_text(director, "then flash the lights")
  tab.click("Flash the lights")
  expect tab.has_text(director, "Select a monitor")
  tab.press_in("Move Pip", "up")
  expect tab.has_text(director, "still show the last flash")
  tab.click("Show flash 1")
  pin(tab, "A", 10, "Wide")
  expect tab.texts(director)[0].starts_with("11 monitors to go.")
  tab.click("Check the pins")
  expect tab.texts(director)[0].starts_with("1 pin is wrong.")
  pin_all(tab)
  expect tab.has_text(director, "They're all pinned.")
  tab.click("Check the pins")
  expect tab.has_text(director, "all twelve confirmed")
}
