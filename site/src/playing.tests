// Steps that the page tests share.
import json
import test_tabs { BrowserTab }
import ./rules/game { Move }
import ./rules/record { Record }
import ./rules/rig { all_monitors }
import ./rules/studio { Studio }

// These are for the first studio of the matinee, as are `pin_all` and `go_live`.
pub const answers: List<(Text, Int, Text)> = [
  ("A", 10, "Medium"),
  ("B", 7, "Tight"),
  ("C", 1, "Wide"),
  ("D", 6, "Medium"),
  ("E", 8, "Wide"),
  ("F", 11, "Medium"),
  ("G", 4, "Wide"),
  ("H", 9, "Wide"),
  ("I", 12, "Tight"),
  ("J", 2, "Tight"),
  ("K", 5, "Medium"),
  ("L", 3, "Tight"),
]

pub fn pin(tab: BrowserTab, monitor: Str, mount: Int, lens: Str) {
  tab.click("Monitor {monitor}")
  tab.click("Mount {mount}")
  tab.click(lens)
}

pub fn pin_aimed(tab: BrowserTab, monitor: Str, mount: Int, lens: Str, aim: Str) {
  pin(tab, monitor, mount, lens)
  tab.click(aim)
}

pub fn pin_all(tab: BrowserTab) {
  for (monitor, mount, lens) in answers { pin(tab, monitor, mount, lens) }
}

pub fn cut_to(tab: BrowserTab, monitor: Str) {
  tab.click("Monitor {monitor}")
  tab.click("Cut to {monitor}")
}

pub fn go_live(tab: BrowserTab) {
  pin_all(tab)
  tab.click("Check the pins")
  tab.click("Go live")
}

pub fn perform(tab: BrowserTab, cuts: [Str]) {
  for index, monitor in cuts {
    cut_to(tab, monitor)
    tab.click(if index < 7 { "Next cue" } else { "Wrap up" })
  }
}

pub fn right_pins(studio: Studio) -> List<Move> {
  var moves = List<Move>()
  for monitor in all_monitors() {
    camera = studio.rig.cameras[monitor]
    moves.extend([:pin(monitor, camera.mount), :set_lens(monitor, camera.lens)])
    if studio.level == :tour { moves.push(:set_aim(monitor, camera.aim)) }
  }

  moves
}

// Loads a game in which a cue, counted from 1, is being called. Every pin is right, apart from what
// the `mistakes` do to it, and the earlier cues went to A.
pub fn skip_to_cue(tab: BrowserTab, studio: Studio, cue: Int, mistakes: [Move] = []) {
  var moves = right_pins(studio)
  moves.extend(mistakes)
  moves.push(:go_live)
  for _ in 1..cue { moves.extend([:cut_to(0), :next_cue]) }
  tab.set_frame_rate(2)
  load(tab, studio, moves)
  expect tab.is_visible("Cue {cue} of 8")
}

pub fn load(tab: BrowserTab, studio: Studio, moves: [Move]) {
  tab.store(:local, "game", json.encode(Record {
    level: studio.level,
    number: studio.number,
    moves,
  }))
}

pub fn saved_in(tab: BrowserTab) -> Record {
  json.decode<Record>(tab.stored(:local, "game") else "")
}
