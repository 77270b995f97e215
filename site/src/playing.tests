// Steps that the page tests share. They're all for the first studio of the matinee.
import test_tabs { BrowserTab }

pub const answers: List<(Text, Int, Text)> = [
  ("A", 10, "Medium"),
  ("B", 7, "Tight"),
  ("C", 1, "Wide"),
  ("D", 6, "Medium"),
  ("E", 8, "Wide"),
  ("F", 11, "Medium"),
  ("G", 4, "Wide"),
  ("H", 9, "Wide"),
  ("I", 12, "Tight"),
  ("J", 2, "Tight"),
  ("K", 5, "Medium"),
  ("L", 3, "Tight"),
]

pub fn pin(tab: BrowserTab, monitor: Str, mount: Int, lens: Str) {
  tab.click("Monitor {monitor}")
  tab.click("Mount {mount}")
  tab.click(lens)
}

pub fn pin_all(tab: BrowserTab) {
  for (monitor, mount, lens) in answers { pin(tab, monitor, mount, lens) }
}

pub fn cut_to(tab: BrowserTab, monitor: Str) {
  tab.click("Monitor {monitor}")
  tab.click("Cut to {monitor}")
}

pub fn go_live(tab: BrowserTab) {
  pin_all(tab)
  tab.click("Check the pins")
  tab.click("Go live")
}

pub fn perform(tab: BrowserTab, cuts: [Str]) {
  for index, monitor in cuts {
    cut_to(tab, monitor)
    tab.click(if index < 7 { "Next cue" } else { "Wrap up" })
  }
}
