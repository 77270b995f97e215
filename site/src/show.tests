import test_tabs { open_tab, wait }
import ./matinee_1
import ./playing { load, right_pins, spent_flashes }
import ./rules/camera { Lens }
import ./rules/game { Move }
import ./rules/studio { Studio }

with test_tabs

test "the show waits for twelve pins, and asks before it starts on unchecked ones" {
  tab = open_tab("/")
  tab.click("Go live")
  expect tab.is_visible("Pin all twelve monitors before you go live.")
  wait(6s)
  matinee_1.pin_all(tab)
  tab.click("Go live")
  expect tab.is_visible("Go live with 12 pins unconfirmed?")
  tab.click("Not yet")
  expect not tab.is_visible("Cue 1 of 8")
  tab.click("Check the pins")
  tab.double_click("Go live")
  expect tab.is_visible("Cue 1 of 8") and tab.is_visible("Stand by")
}

test "the show asks before it starts with the checks spent and the flashes unused" {
  tab = open_tab("/")
  studio = Studio(:premiere, 1)
  load(tab, studio, [Move.pin(0, 24), :check] + right_pins(studio))
  tab.press("t")
  expect tab.is_visible("Go live with 12 pins unconfirmed?")
}

test "with unconfirmed pins, the show asks unless the player has nothing left to go on" {
  (has_flash, has_check, has_wrong_mark) = (each(true, false), each(true, false), each(true, false))
  studio = Studio(:evening, 1)
  wrong_lens = Lens.all[(Int(studio.rig.cameras[0].lens) + 1) % 3]

  // The first check finds A's lens wrong, and the others try A on mounts that aren't its own.
  var moves: List<Move> = [:set_lens(0, wrong_lens)]
  for check in 0..(if has_check { 2 } else { 3 }) {
    moves.extend([:pin(0, studio.rig.cameras[check].mount), :check])
  }

  moves.append(spent_flashes(if has_flash { 3 } else { 4 }))
  moves.append(right_pins(studio))
  if has_wrong_mark { moves.push(:set_lens(0, wrong_lens)) }
  tab = open_tab("/")
  load(tab, studio, moves)
  tab.click("Go live")
  should_ask = has_flash or has_check or has_wrong_mark
  expect tab.is_visible("Start the show") == should_ask
  expect tab.is_visible("Cue 1 of 8") == not should_ask
}
