// When each move is allowed, and what it does. `Game.play` is proved to agree. These are kept apart
// from its helpers, so that one slip can't change both. Undo's are in undo_spec.stet.
part of game

spec fn is_legal(game: Game, move: Move) -> Bool {
  every refusal: Refusal { not is_true_reason(refusal, game, move) }
}

spec fn is_true_reason(refusal: Refusal, game: Game, move: Move) -> Bool {
  level = game.studio.level
  match refusal {
    :not_now => not is_timely(game, move)
    :no_room => move is :place(prop, spot) and not game.layout.has_room(prop, spot)
    :no_flashes_left => move is :place(_, _) | :flash and game.flashes.size == level.flashes
    :same_layout => move is :flash and game.flashes.has(game.layout)
    :no_such_mount => move is :pin(_, mount) and mount > level.last_mount
    :no_turning => move is :set_aim(_, _) and level != :tour
    :already_certain => any monitor: Monitor {
      touches(move, game.pins, monitor) and game.standing(monitor) == :confirmed
    }
    :nothing_to_undo => move is :undo and undone_change(game) is none
    :no_checks_left => move is :check and game.checks.size == level.checks
    :nothing_to_check => move is :check
      and every monitor: Monitor { game.standing(monitor) is not :unchecked | :right_mount }
    :pins_missing => move is :go_live and any monitor: Monitor { game.pins.guess(monitor) is none }
  }
}

spec fn is_timely(game: Game, move: Move) -> Bool {
  match move {
    :cut_to(_) => game.phase == :calling
    :next_cue => game.phase == :performing
    :recall(flash) => game.phase == :setting_up and flash < game.flashes.size
    else => game.phase == :setting_up
  }
}

// Whether a move is about this monitor's pin, or wants its mount.
spec fn touches(move: Move, pins: Pins, monitor: Monitor) -> Bool {
  match move {
    :pin(moved, mount) => moved == monitor or pins.guess(monitor)?.mount == mount
    :unpin(moved) | :set_lens(moved, _) | :set_aim(moved, _) => moved == monitor
    else => false
  }
}

// Whether `after` is `before` with this move made, and nothing else changed.
pub spec fn is_done(move: Move, before: Game, after: Game) -> Bool {
  after.phase == phase_after(move, before)
    and (every prop: Prop { after.layout.spot(prop) == spot_after(move, before, prop) })
    and after.flashes == before.flashes + (if move is :flash { [before.layout] } else { [] })
    and after.shown_flash == shown_after(move, before)
    and (every monitor: Monitor {
      after.pins.guess(monitor)?.mount == mount_after(move, before, monitor)
        and after.pins.lens(monitor) == lens_after(move, before, monitor)
        and after.pins.aim(monitor) == aim_after(move, before, monitor)
    })
    and are_changes_after(move, before, after)
    and after.checks == before.checks + (if move is :check { [before.pins] } else { [] })
    and after.cuts.map(cut => cut.monitor)
      == before.cuts.map(cut => cut.monitor)
        + (if move is :cut_to(monitor) { [monitor] } else { [] })
}

spec fn phase_after(move: Move, game: Game) -> Phase {
  match move {
    :go_live => :calling
    :cut_to(_) => :performing
    :next_cue => if game.cuts.size == 8 { :wrapped } else { :calling }
    else => :setting_up
  }
}

spec fn spot_after(move: Move, game: Game, prop: Prop) -> Spot {
  match move {
    :place(moved, spot) if moved == prop => spot
    :recall(flash) if flash < game.flashes.size => game.flashes[flash].spot(prop)
    else => game.layout.spot(prop)
  }
}

spec fn shown_after(move: Move, game: Game) -> Int {
  match move {
    :flash => game.flashes.size
    :recall(flash) => flash
    else => game.shown_flash
  }
}

spec fn mount_after(move: Move, game: Game, monitor: Monitor) -> Mount? {
  was = game.pins.guess(monitor)?.mount
  match move {
    :pin(moved, mount) if moved == monitor => mount
    :pin(_, mount) if was == mount => none
    :unpin(moved) if moved == monitor => none
    :undo if undone_change(game) is some(change) => put_back(change, game.pins, monitor).mount
    else => was
  }
}

spec fn lens_after(move: Move, game: Game, monitor: Monitor) -> Lens {
  match move {
    :set_lens(moved, lens) if moved == monitor => lens
    :undo if undone_change(game) is some(change) => put_back(change, game.pins, monitor).lens
    else => game.pins.lens(monitor)
  }
}

spec fn aim_after(move: Move, game: Game, monitor: Monitor) -> Aim {
  match move {
    :set_aim(moved, aim) if moved == monitor => aim
    :undo if undone_change(game) is some(change) => put_back(change, game.pins, monitor).aim
    else => game.pins.aim(monitor)
  }
}

// A move is a change only if it alters a pin, and an Undo is never one.
spec fn are_changes_after(move: Move, before: Game, after: Game) -> Bool {
  match move {
    :pin(monitor, _) | :unpin(monitor) | :set_lens(monitor, _) | :set_aim(monitor, _)
      if after.pins != before.pins => after.changes
        == before.changes + [Change { monitor, before: before.pins, after: after.pins }]
    :undo if undone_index(before) is some(index) => are_left_by_undo(before, index, after.changes)
    else => after.changes == before.changes
  }
}

spec fn is_same_pin(a: Pins, b: Pins, monitor: Monitor) -> Bool {
  pin_state(a, monitor) == pin_state(b, monitor)
}

// All that the player can see of a pin.
spec data PinState { mount: Mount?, lens: Lens, aim: Aim }

spec fn pin_state(pins: Pins, monitor: Monitor) -> PinState {
  PinState { mount: pins.guess(monitor)?.mount, lens: pins.lens(monitor), aim: pins.aim(monitor) }
}
