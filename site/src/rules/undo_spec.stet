// What an Undo has to do, and what the changes that it works from are always like. These are kept
// apart from undo.stet, so that one slip can't change both.
part of game

// The earlier changes are left, and the last of them has a note of the pins that were passed over.
spec fn are_left_by_undo(game: Game, undone: Int, left: [Change]) -> Bool {
  passed = all_monitors().filter(monitor => is_passed_after(game, undone, monitor))
  left.size == undone and every index, change in left {
    was = game.changes[index]
    change
      == if index < undone - 1 {
        was
      } else {
        Change { ..was, dropped_pins: was.dropped_pins + passed }
      }
  }
}

// Undo takes back the latest change that it can.
pub spec fn undone_index(game: Game) -> Int? {
  range_list(0, game.changes.size).find_last_where(index => can_take_back(game, index))
}

spec fn undone_change(game: Game) -> Change? { game.changes[try undone_index(game)] }

// That mustn't alter a confirmed pin, or one with a later change that's been passed over, and has
// to leave each mount with one pin at most.
pub spec fn can_take_back(game: Game, index: Int) -> Bool {
  opaque

  change = game.changes.get(index) else return false
  (every monitor: Monitor {
    is_same_pin(change.before, change.after, monitor)
      or (game.standing(monitor) != :confirmed and not is_passed_after(game, index, monitor))
  })
    and every a: Monitor {
      every b: Monitor {
        mount = put_back(change, game.pins, a).mount
        a == b or mount is none or mount != put_back(change, game.pins, b).mount
      }
    }
}

// To reach a change, Undo passes over all the later ones, and it may have passed others before.
spec fn is_passed_after(game: Game, index: Int, monitor: Monitor) -> Bool {
  opaque

  any at, change in game.changes {
    (at > index and not is_same_pin(change.before, change.after, monitor))
      or (at >= index and change.dropped_pins.has(monitor))
  }
}

// Whether `pins` are the game's with the change at `index` taken back.
spec fn are_put_back(game: Game, index: Int, pins: Pins) -> Bool {
  change = game.changes.get(index) else return false
  every monitor: Monitor {
    pin_state(pins, monitor) == put_back(change, game.pins, monitor)
  }
}

// A pin that a change altered goes back to what it was, and the rest stay as they are now.
spec fn put_back(change: Change, pins: Pins, monitor: Monitor) -> PinState {
  was = pin_state(change.before, monitor)
  if was != pin_state(change.after, monitor) { was } else { pin_state(pins, monitor) }
}

// Whether each pin that differs went from just how the change left it to just how it was before.
spec fn is_reversal(change: Change, from: Pins, to: Pins) -> Bool {
  every monitor: Monitor {
    is_same_pin(from, to, monitor)
      or (is_same_pin(from, change.after, monitor) and is_same_pin(to, change.before, monitor))
  }
}

// Each change finds every pin as the one before left it, and so do the pins as they are now. That
// leaves out a pin whose changes in between have been dropped.
spec fn is_unbroken(changes: [Change], pins: Pins) -> Bool {
  (every index in 1..changes.size { leads_to(changes[index - 1], changes[index].before) })
    and if changes.last() is some(latest) { leads_to(latest, pins) }
}

spec fn leads_to(change: Change, next: Pins) -> Bool {
  every monitor: Monitor {
    change.dropped_pins.has(monitor) or is_same_pin(change.after, next, monitor)
  }
}

// Until a pin is confirmed, Undo passes over nothing, and so drops nothing.
spec fn has_lock(pins: Pins, studio: Studio, checks: [Pins]) -> Bool {
  any monitor: Monitor {
    pins.standing(monitor, studio.rig.cameras[monitor], checks) == :confirmed
  }
}

spec fn has_no_dropped_pins(changes: [Change]) -> Bool {
  every change in changes {
    every monitor: Monitor { not change.dropped_pins.has(monitor) }
  }
}
