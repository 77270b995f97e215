// When each move is allowed, and what it does. `Game.play` is proved to agree. These are kept apart
// from its helpers, so that one slip can't change both.
part of game

spec fn is_legal(game: Game, move: Move) -> Bool {
  every refusal: Refusal { not is_true_reason(refusal, game, move) }
}

spec fn is_true_reason(refusal: Refusal, game: Game, move: Move) -> Bool {
  level = game.studio.level
  match refusal {
    :not_now => not is_timely(game, move)
    :no_room => move is :place(prop, spot) and not game.layout.has_room(prop, spot)
    :no_flashes_left => move is :place(_, _) | :flash and game.flashes.size == level.flashes
    :same_layout => move is :flash and game.flashes.has(game.layout)
    :no_such_mount => move is :pin(_, mount) and mount > level.last_mount
    :no_turning => move is :set_aim(_, _) and level != :tour
    :already_certain => any monitor: Monitor {
      touches(move, game.pins, monitor) and game.standing(monitor) == :confirmed
    }
    :nothing_to_undo => move is :undo and undone_change(game) is none
    :no_checks_left => move is :check and game.checks.size == level.checks
    :nothing_to_check => move is :check
      and every monitor: Monitor { game.standing(monitor) is not :unchecked | :right_mount }
    :pins_missing => move is :go_live and any monitor: Monitor { game.pins.guess(monitor) is none }
  }
}

spec fn is_timely(game: Game, move: Move) -> Bool {
  match move {
    :cut_to(_) => game.phase == :calling
    :next_cue => game.phase == :performing
    :recall(flash) => game.phase == :setting_up and flash < game.flashes.size
    else => game.phase == :setting_up
  }
}

// Whether a move is about this monitor's pin, or wants its mount.
spec fn touches(move: Move, pins: Pins, monitor: Monitor) -> Bool {
  match move {
    :pin(moved, mount) => moved == monitor or pins.guess(monitor)?.mount == mount
    :unpin(moved) | :set_lens(moved, _) | :set_aim(moved, _) => moved == monitor
    else => false
  }
}

// Whether `after` is `before` with this move made, and nothing else changed.
pub spec fn is_done(move: Move, before: Game, after: Game) -> Bool {
  after.phase == phase_after(move, before)
    and (every prop: Prop { after.layout.spot(prop) == spot_after(move, before, prop) })
    and after.flashes == before.flashes + (if move is :flash { [before.layout] } else { [] })
    and after.shown_flash == shown_after(move, before)
    and (every monitor: Monitor {
      after.pins.guess(monitor)?.mount == mount_after(move, before, monitor)
        and after.pins.lens(monitor) == lens_after(move, before, monitor)
        and after.pins.aim(monitor) == aim_after(move, before, monitor)
    })
    and are_changes_after(move, before, after)
    and after.checks == before.checks + (if move is :check { [before.pins] } else { [] })
    and after.cuts.map(cut => cut.monitor)
      == before.cuts.map(cut => cut.monitor)
        + (if move is :cut_to(monitor) { [monitor] } else { [] })
}

spec fn phase_after(move: Move, game: Game) -> Phase {
  match move {
    :go_live => :calling
    :cut_to(_) => :performing
    :next_cue => if game.cuts.size == 8 { :wrapped } else { :calling }
    else => :setting_up
  }
}

spec fn spot_after(move: Move, game: Game, prop: Prop) -> Spot {
  match move {
    :place(moved, spot) if moved == prop => spot
    :recall(flash) if flash < game.flashes.size => game.flashes[flash].spot(prop)
    else => game.layout.spot(prop)
  }
}

spec fn shown_after(move: Move, game: Game) -> Int {
  match move {
    :flash => game.flashes.size
    :recall(flash) => flash
    else => game.shown_flash
  }
}

spec fn mount_after(move: Move, game: Game, monitor: Monitor) -> Mount? {
  was = game.pins.guess(monitor)?.mount
  match move {
    :pin(moved, mount) if moved == monitor => mount
    :pin(_, mount) if was == mount => none
    :unpin(moved) if moved == monitor => none
    :undo if undone_change(game) is some(change) => put_back(change, game.pins, monitor).mount
    else => was
  }
}

spec fn lens_after(move: Move, game: Game, monitor: Monitor) -> Lens {
  match move {
    :set_lens(moved, lens) if moved == monitor => lens
    :undo if undone_change(game) is some(change) => put_back(change, game.pins, monitor).lens
    else => game.pins.lens(monitor)
  }
}

spec fn aim_after(move: Move, game: Game, monitor: Monitor) -> Aim {
  match move {
    :set_aim(moved, aim) if moved == monitor => aim
    :undo if undone_change(game) is some(change) => put_back(change, game.pins, monitor).aim
    else => game.pins.aim(monitor)
  }
}

// A move is a change only if it alters a pin, and an Undo is never one.
spec fn are_changes_after(move: Move, before: Game, after: Game) -> Bool {
  match move {
    :pin(monitor, _) | :unpin(monitor) | :set_lens(monitor, _) | :set_aim(monitor, _)
      if after.pins != before.pins => after.changes
        == before.changes + [Change { monitor, before: before.pins, after: after.pins }]
    :undo if undone_index(before) is some(index) => are_left_by_undo(before, index, after.changes)
    else => after.changes == before.changes
  }
}

// The earlier changes are left, and the last of them has a note of the pins that were passed over.
spec fn are_left_by_undo(game: Game, undone: Int, left: [Change]) -> Bool {
  passed = all_monitors().filter(monitor => is_passed_after(game, undone, monitor))
  left.size == undone and every index, change in left {
    was = game.changes[index]
    change == if index < undone - 1 { was } else { Change { ..was, held: was.held + passed } }
  }
}

// Undo takes back the latest change that it can.
pub spec fn undone_index(game: Game) -> Int? {
  range_list(0, game.changes.size).find_last_where(index => can_take_back(game, index))
}

spec fn undone_change(game: Game) -> Change? { game.changes[try undone_index(game)] }

// That mustn't alter a confirmed pin, or one with a later change that's been passed over, and has
// to leave each mount with one pin at most.
pub spec fn can_take_back(game: Game, index: Int) -> Bool {
  opaque

  change = game.changes.get(index) else return false
  (every monitor: Monitor {
    is_same_pin(change.before, change.after, monitor)
      or (game.standing(monitor) != :confirmed and not is_passed_after(game, index, monitor))
  })
    and every a: Monitor {
      every b: Monitor {
        mount = put_back(change, game.pins, a).mount
        a == b or mount is none or mount != put_back(change, game.pins, b).mount
      }
    }
}

// To reach a change, Undo passes over all the later ones, and it may have passed others before.
pub spec fn is_passed_after(game: Game, index: Int, monitor: Monitor) -> Bool {
  opaque

  any at, change in game.changes {
    (at > index and not is_same_pin(change.before, change.after, monitor))
      or (at >= index and change.held.has(monitor))
  }
}

// A pin that a change altered goes back to what it was, and the rest stay as they are now.
spec fn put_back(change: Change, pins: Pins, monitor: Monitor) -> Setting {
  was = setting(change.before, monitor)
  if was != setting(change.after, monitor) { was } else { setting(pins, monitor) }
}

// Whether each pin that differs went from just how the change left it to just how it was before.
spec fn is_reversal(change: Change, from: Pins, to: Pins) -> Bool {
  every monitor: Monitor {
    is_same_pin(from, to, monitor)
      or (is_same_pin(from, change.after, monitor) and is_same_pin(to, change.before, monitor))
  }
}

spec fn is_same_pin(a: Pins, b: Pins, monitor: Monitor) -> Bool {
  setting(a, monitor) == setting(b, monitor)
}

// All that the player can see of a pin.
spec data Setting { mount: Mount?, lens: Lens, aim: Aim }

spec fn setting(pins: Pins, monitor: Monitor) -> Setting {
  Setting { mount: pins.guess(monitor)?.mount, lens: pins.lens(monitor), aim: pins.aim(monitor) }
}
