// The proof that a slip can always be undone, and the lemmas that `Game.undo` rests on.
part of game

// Whatever has been confirmed, a slip with a pin and then an Undo leave the game as it was.
pub proof fn a_slip_can_be_undone(game: Game, slip: Move) {
  require slip is :pin(_, _) | :unpin(_) | :set_lens(_, _) | :set_aim(_, _)

  claim if game.after(slip).pins != game.pins { game.after(slip).after(:undo) == game }

  slipped = game.after(slip)
  if slipped.pins != game.pins {
    // The slip moved no confirmed pin, so it's free to be taken back, and it's the latest change.
    prove every monitor: Monitor {
      if slipped.standing(monitor) == :confirmed {
        slipped.pins.guess(monitor) == game.pins.guess(monitor)
      }
    }

    prove can_take_back(slipped, game.changes.size)
    prove undone_index(slipped) == game.changes.size
    prove all_monitors()
      .filter(monitor => is_passed_after(slipped, game.changes.size, monitor))
      .is_empty()

    // Each pin is either put back, or wasn't altered.
    prove every monitor: Monitor {
      put_back(slipped.changes[game.changes.size], slipped.pins, monitor)
        == pin_state(game.pins, monitor)
    }

    prove every monitor: Monitor { is_same_pin(slipped.after(:undo).pins, game.pins, monitor) }
    prove slipped.after(:undo).pins == game.pins
  }
}

// Until a pin is confirmed, the latest change can always be taken back.
proof fn nothing_is_passed_without_a_lock(game: Game) {
  spec is_free = game.phase == :setting_up and not has_lock(game.pins, game.studio, game.checks)
  claim if is_free and game.changes.last() is some(latest) {
    game.pins == latest.after
      and undone_index(game) == game.changes.size - 1
      and every monitor: Monitor { not is_passed_after(game, game.changes.size - 1, monitor) }
  }

  if is_free and game.changes.last() is some(latest) { prove game.pins == latest.after }
}

// Unless it's been passed, a pin goes from the end of the undone change to its start, which is
// where the change before left it.
proof fn undo_retraces(game: Game, index: Int, pins: Pins) {
  require game.phase == :setting_up and 0 <= index < game.changes.size
  require can_take_back(game, index) and are_put_back(game, index, pins)

  claim is_reversal(game.changes[index], game.pins, pins)
  claim every monitor: Monitor {
    is_passed_after(game, index, monitor) or is_same_pin(game.changes[index].before, pins, monitor)
  }

  claim if index > 0 {
    every monitor: Monitor {
      game.changes[index - 1].dropped_pins.has(monitor)
        or is_passed_after(game, index, monitor)
        or is_same_pin(game.changes[index - 1].after, pins, monitor)
    }
  }

  claim if has_lock(game.pins, game.studio, game.checks) {
    has_lock(pins, game.studio, game.checks)
  }

  prove every monitor: Monitor {
    is_passed_after(game, index, monitor)
      or is_same_pin(game.changes[index].after, game.pins, monitor)
  } by {
    stays_as_left(game, index, monitor)
  }
}

// Unless it's been passed, a pin is just as the change left it.
proof fn stays_as_left(game: Game, index: Int, monitor: Monitor) {
  require 0 <= index < game.changes.size

  claim is_passed_after(game, index, monitor)
    or is_same_pin(game.changes[index].after, game.pins, monitor)

  if index + 1 < game.changes.size { stays_as_left(game, index + 1, monitor) }
}
