// The answers to Matinee 1, which is the studio that a new tab opens.
import test_tabs { BrowserTab }
import ./playing { pin }

pub const answers: List<(Text, Int, Text)> = [
  ("A", 10, "Medium"),
  ("B", 7, "Tight"),
  ("C", 1, "Wide"),
  ("D", 6, "Medium"),
  ("E", 8, "Wide"),
  ("F", 11, "Medium"),
  ("G", 4, "Wide"),
  ("H", 9, "Wide"),
  ("I", 12, "Tight"),
  ("J", 2, "Tight"),
  ("K", 5, "Medium"),
  ("L", 3, "Tight"),
]

pub fn pin_all(tab: BrowserTab) {
  for (monitor, mount, lens) in answers { pin(tab, monitor, mount, lens) }
}

pub fn go_live(tab: BrowserTab) {
  pin_all(tab)
  tab.click("Check the pins")
  tab.click("Go live")
}
