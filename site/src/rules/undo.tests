// Compares Undo with a plain model, which notes each thing that a press altered.
import random
import ./camera { Aim, Lens, Mount }
import ./game { Game, Move }
import ./record { restore }
import ./rig { Monitor }
import ./studio { Studio }

data Setting { mount: Mount? = none, lens: Lens = :medium, aim: Aim = :middle }

// What a monitor had before a press altered it.
type Note = mount(Monitor, Mount?) | lens(Monitor, Lens) | aim(Monitor, Aim)

fn Note.monitor(self) -> Monitor {
  match self {
    :mount(monitor, _) | :lens(monitor, _) | :aim(monitor, _) => monitor
  }
}

data Press { monitor: Monitor, notes: List<Note>, is_passed: Bool = false }

type Model {
  settings: List<Setting> = List.filled(3, Setting {}),
  locked: List<Monitor> = [],
  presses: List<Press> = [],
  // How often a press was passed over only because of a later one.
  held_count: Int = 0,
}

fn write(edit settings: List<Setting>, note: Note) {
  match note {
    :mount(monitor, mount) => settings[monitor].mount = mount
    :lens(monitor, lens) => settings[monitor].lens = lens
    :aim(monitor, aim) => settings[monitor].aim = aim
  }
}

fn Model.press(edit self, monitor: Monitor, wanted: Note) {
  was = copy @settings
  if wanted is :mount(_, some(mount)) {
    for edit setting in @settings {
      if setting.mount == mount { setting.mount = none }
    }
  }

  write(edit @settings, wanted)
  var notes = List<Note>()
  for it in 0..3 {
    if was[it].mount != @settings[it].mount { notes.push(:mount(it, was[it].mount)) }
    if was[it].lens != @settings[it].lens { notes.push(:lens(it, was[it].lens)) }
    if was[it].aim != @settings[it].aim { notes.push(:aim(it, was[it].aim)) }
  }

  if not notes.is_empty() { @presses.push(Press { monitor, notes }) }
}

fn Model.undo(edit self) -> Monitor? {
  var passed_pins = List<Monitor>()
  for index, press in reverse copy @presses {
    var settings = copy @settings
    for note in press.notes { write(edit settings, note) }
    mounts = settings.filter_map(it => it.mount)
    pins = press.notes.map(note => note.monitor())
    is_free = not press.is_passed
      and Set.of(mounts).size == mounts.size
      and not pins.any(it => @locked.has(it))
    is_held = pins.any(it => passed_pins.has(it))

    // Nothing is passed over until a pin is confirmed.
    expect is_free or not @locked.is_empty()
    if is_free and not is_held {
      @settings = settings
      _ = @presses.remove(index)
      for later in index..@presses.size { @presses[later].is_passed = true }
      return press.monitor
    }

    if is_free { @held_count += 1 }
    passed_pins.extend(pins)
  }

  none
}

// Three monitors share their own three mounts and one more, so pins often clash or are confirmed.
fn random_move(game: Game, edit rng: random.Rng) -> Move {
  monitor = rng.below(3)
  truth = game.camera(monitor)
  match rng.below(24) {
    0..=8 => :pin(monitor, game.camera(rng.below(4)).mount)
    9 => :unpin(monitor)
    10..=12 => :set_lens(monitor, truth.lens)
    13 => :set_lens(monitor, Lens.all[rng.below(3)])
    14..=16 => :set_aim(monitor, truth.aim)
    17 => :set_aim(monitor, Aim.all[rng.below(3)])
    18 => :check
    19 => :flash
    else => :undo
  }
}

test "Undo agrees with the model, before and after pins are confirmed, and so does a reload" {
  studio = Studio(:tour, 417)
  var rng = random.new(17), locked_games = 0, held_games = 0
  for _ in 0..300 {
    var game = Game(studio), model = Model {}, moves = List<Move>()
    for step in 0..80 {
      move = if step < 50 { random_move(game, edit rng) } else { Move.undo }
      if move is :undo { expect game.monitor_to_undo() == model.undo() }
      game.play(move) catch _ { continue }
      moves.push(move)
      match move {
        :pin(monitor, mount) => model.press(monitor, :mount(monitor, mount))
        :unpin(monitor) => model.press(monitor, :mount(monitor, none))
        :set_lens(monitor, lens) => model.press(monitor, :lens(monitor, lens))
        :set_aim(monitor, aim) => model.press(monitor, :aim(monitor, aim))
        :check =>
          model.locked = List.filled_by(3, it => Monitor(it)).filter(it => game.is_found(it))
        else => {}
      }

      pins = game.pins
      expect model.settings == List.filled_by(3, it => Setting {
        mount: pins.guess(it)?.mount,
        lens: pins.lens(it),
        aim: pins.aim(it),
      })
    }

    expect restore(studio, moves) == game
    if not model.locked.is_empty() { locked_games += 1 }
    if model.held_count > 0 { held_games += 1 }
  }

  expect 50 <= locked_games <= 250 and held_games >= 30
}
