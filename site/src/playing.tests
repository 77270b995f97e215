// What the page tests share: presses, the moves that a game can be loaded with, and the save.
import json
import test_tabs { BrowserTab, css }
import ./rules/game { Move }
import ./rules/record { Record }
import ./rules/rig { all_monitors }
import ./rules/stage { Spot }
import ./rules/studio { Studio }

pub fn selected(tab: BrowserTab) -> Text {
  tab.texts(css(".monitor[aria-pressed='true'] .letter")).join("")
}

pub fn put(tab: BrowserTab, monitor: Str, mount: Int) {
  tab.click("Monitor {monitor}")
  tab.click("Mount {mount}")
}

pub fn pin(tab: BrowserTab, monitor: Str, mount: Int, lens: Str) {
  put(tab, monitor, mount)
  tab.click(lens)
}

pub fn pin_aimed(tab: BrowserTab, monitor: Str, mount: Int, lens: Str, aim: Str) {
  pin(tab, monitor, mount, lens)
  tab.click(aim)
}

pub fn cut_to(tab: BrowserTab, monitor: Str) {
  tab.click("Monitor {monitor}")
  tab.click("Cut to {monitor}")
}

// Makes the rest of the show's cuts, and wraps up.
pub fn perform(tab: BrowserTab, cuts: [Str]) {
  for index, monitor in cuts {
    cut_to(tab, monitor)
    tab.click(if index < cuts.size - 1 { "Next cue" } else { "Wrap up" })
  }
}

pub fn right_pins(studio: Studio) -> List<Move> {
  var moves = List<Move>()
  for monitor in all_monitors() {
    camera = studio.rig.cameras[monitor]
    moves.extend([:pin(monitor, camera.mount), :set_lens(monitor, camera.lens)])
    if studio.level == :tour { moves.push(:set_aim(monitor, camera.aim)) }
  }

  moves
}

// Pip moves before each flash, since the same layout can't be flashed twice.
pub fn spent_flashes(count: Int) -> List<Move> {
  var moves = List<Move>()
  for i in 0..count {
    moves.extend([:place(:mascot, Spot { x: 0, y: 100 + 20 * i }), :flash])
  }

  moves
}

// Goes live, and gets through this many cues by cutting to A. All eight wrap the show.
pub fn show_through(cue_count: Int) -> List<Move> {
  var moves: List<Move> = [:go_live]
  for _ in 0..cue_count { moves.extend([:cut_to(0), :next_cue]) }
  moves
}

// Loads a game in which a cue, counted from 1, is being called. Every pin is right, apart from what
// the `mistakes` do to it, and the earlier cues went to A.
pub fn skip_to_cue(tab: BrowserTab, studio: Studio, cue: Int, mistakes: [Move] = []) {
  tab.set_frame_rate(2)
  load(tab, studio, right_pins(studio) + mistakes + show_through(cue - 1))
  expect tab.is_visible("Cue {cue} of 8")
}

pub fn load(tab: BrowserTab, studio: Studio, moves: [Move]) {
  tab.store(:local, "game", json.encode(Record {
    level: studio.level,
    number: studio.number,
    moves,
  }))
}

pub fn saved_in(tab: BrowserTab) -> Record {
  json.decode<Record>(tab.stored(:local, "game") else "")
}
