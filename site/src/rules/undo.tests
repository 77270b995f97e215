// Examples of Undo, and then a comparison with a plain model.
import random
import ./record { restore }
import ./rig { letter }

// In this studio, A is on mount 7 and wide, B is on 10 and wide, and C is on 8 and medium.
fn matinee_after(moves: [Move]) -> Game {
  var game = Game(Studio(:matinee, 2))
  for move in moves { game.play(move) }
  game
}

// What each Undo leaves on the plan, until there's nothing more to take back.
fn undo_all(take game: Game) -> List<Text> {
  var plans = List<Text>()
  while game.monitor_to_undo() is some(selected) {
    game.play(:undo)
    pins = all_monitors().filter_map(it => "{letter(it)}{(try game.pins.guess(it)).mount}")
    plans.push("{letter(selected)}: {pins.join(" ")}".trim())
  }

  expect game.play(:undo) fails Refusal.nothing_to_undo
  plans
}

test "Undo goes back through the changes, and past presses that altered nothing" {
  expect undo_all(matinee_after([:unpin(0), :set_lens(0, :medium)])) == []
  expect undo_all(matinee_after([:pin(0, 1), :pin(1, 2), :pin(1, 2), :pin(1, 1), :unpin(1)]))
    == ["B: B1", "B: A1 B2", "B: A1", "A:"]
}

test "Undo passes over a confirmed pin's changes, to reach the ones before" {
  expect undo_all(matinee_after([:pin(2, 8), :check])) == []
  expect undo_all(matinee_after([:pin(1, 1), :pin(0, 7), :set_lens(0, :wide), :check])) == ["B: A7"]
}

test "Undo doesn't knock a confirmed pin off the mount that another had left" {
  expect undo_all(matinee_after([:pin(0, 8), :pin(0, 3), :pin(2, 8), :check])) == []
  expect undo_all(matinee_after([:pin(0, 8), :pin(2, 8), :check])) == []
}

test "Undo doesn't pull a confirmed pin back to the mount that it was knocked off" {
  expect undo_all(matinee_after([:pin(2, 1), :pin(1, 1), :pin(2, 8), :check])) == []
}

test "Undo leaves a pin that it has passed over, even where an earlier change left it just the same" {
  expect undo_all(matinee_after([:pin(0, 3), :pin(0, 8), :pin(0, 3), :pin(2, 8), :check])) == []
}

// A can't go back to 8. So its knocking B off stays, and so does B's knocking D off, but E is free.
test "a change that's passed over because of a later one has its own pins passed over in turn" {
  moves: List<Move> = [:pin(3, 1), :pin(4, 5), :pin(1, 1), :pin(0, 1), :pin(5, 6), :pin(0, 8)]
  expect undo_all(matinee_after(moves + [:pin(0, 3), :pin(2, 8), :check]))
    == ["F: A3 C8 E5", "E: A3 C8"]
}

// B can't go back to 8, so A can't go back to 1. Once B has left it could, but it's been passed.
test "Undo knocks off no pin that's stuck, and never comes back to a change that it passed" {
  moves: List<Move> = [
    :pin(3, 5), :pin(0, 1), :pin(1, 8), :pin(0, 2), :pin(1, 1), :pin(2, 8), :check,
  ]
  expect undo_all(matinee_after(moves)) == ["D: A2 B1 C8"]
  expect undo_all(matinee_after(moves + [:undo, :pin(1, 10), :set_lens(1, :wide), :check])) == []
}

test "there's no Undo once the show has started" {
  var game = matinee_after(all_monitors().map(monitor => Move.pin(monitor, monitor + 1)))
  game.play(:go_live)
  expect game.monitor_to_undo() is none
  expect game.play(:undo) fails Refusal.not_now
}

// The model notes each thing that a press altered. It shares no code with Undo or with its spec.
data ModelPin { mount: Mount? = none, lens: Lens = :medium, aim: Aim = :middle }

// What a monitor had before a press altered it.
type Note = mount(Monitor, Mount?) | lens(Monitor, Lens) | aim(Monitor, Aim)

fn Note.monitor(self) -> Monitor {
  match self {
    :mount(monitor, _) | :lens(monitor, _) | :aim(monitor, _) => monitor
  }
}

data Press { monitor: Monitor, notes: List<Note>, is_passed: Bool = false }

type Model {
  pins: List<ModelPin> = List.filled(3, ModelPin {}),
  locked: List<Monitor> = [],
  presses: List<Press> = [],
  // How often a press was passed over only because of a later one.
  knock_on_count: Int = 0,
}

fn write(edit pins: List<ModelPin>, note: Note) {
  match note {
    :mount(monitor, mount) => pins[monitor].mount = mount
    :lens(monitor, lens) => pins[monitor].lens = lens
    :aim(monitor, aim) => pins[monitor].aim = aim
  }
}

fn Model.press(edit self, monitor: Monitor, wanted: Note) {
  was = copy @pins
  if wanted is :mount(_, some(mount)) {
    for edit pin in @pins {
      if pin.mount == mount { pin.mount = none }
    }
  }

  write(edit @pins, wanted)
  var notes = List<Note>()
  for it in 0..3 {
    if was[it].mount != @pins[it].mount { notes.push(:mount(it, was[it].mount)) }
    if was[it].lens != @pins[it].lens { notes.push(:lens(it, was[it].lens)) }
    if was[it].aim != @pins[it].aim { notes.push(:aim(it, was[it].aim)) }
  }

  if not notes.is_empty() { @presses.push(Press { monitor, notes }) }
}

fn Model.undo(edit self) -> Monitor? {
  var passed_pins = List<Monitor>()
  for index, press in reverse copy @presses {
    var pins = copy @pins
    for note in press.notes { write(edit pins, note) }
    mounts = pins.filter_map(it => it.mount)
    altered = press.notes.map(note => note.monitor())
    is_free = not press.is_passed
      and Set.of(mounts).size == mounts.size
      and not altered.any(it => @locked.has(it))
    is_behind_passed = altered.any(it => passed_pins.has(it))

    // Nothing is passed over until a pin is confirmed.
    expect is_free or not @locked.is_empty()
    if is_free and not is_behind_passed {
      @pins = pins
      _ = @presses.remove(index)
      for later in index..@presses.size { @presses[later].is_passed = true }
      return press.monitor
    }

    if is_free { @knock_on_count += 1 }
    passed_pins.extend(altered)
  }

  none
}

// Three monitors share their own three mounts and one more, so pins often clash or are confirmed.
fn random_move(game: Game, edit rng: random.Rng) -> Move {
  monitor = rng.below(3)
  truth = game.camera(monitor)
  match rng.below(24) {
    0..=8 => :pin(monitor, game.camera(rng.below(4)).mount)
    9 => :unpin(monitor)
    10..=12 => :set_lens(monitor, truth.lens)
    13 => :set_lens(monitor, Lens.all[rng.below(3)])
    14..=16 => :set_aim(monitor, truth.aim)
    17 => :set_aim(monitor, Aim.all[rng.below(3)])
    18 => :check
    19 => :flash
    else => :undo
  }
}

test "Undo agrees with the model, before and after pins are confirmed, and so does a reload" {
  studio = Studio(:tour, 417)
  var rng = random.new(17), locked_games = 0, knock_on_games = 0
  for _ in 0..300 {
    var game = Game(studio), model = Model {}, moves = List<Move>()
    for step in 0..80 {
      move = if step < 50 { random_move(game, edit rng) } else { Move.undo }
      if move is :undo { expect game.monitor_to_undo() == model.undo() }
      game.play(move) catch _ { continue }
      moves.push(move)
      match move {
        :pin(monitor, mount) => model.press(monitor, :mount(monitor, mount))
        :unpin(monitor) => model.press(monitor, :mount(monitor, none))
        :set_lens(monitor, lens) => model.press(monitor, :lens(monitor, lens))
        :set_aim(monitor, aim) => model.press(monitor, :aim(monitor, aim))
        :check =>
          model.locked = List.filled_by(3, it => Monitor(it)).filter(it => game.is_found(it))
        else => {}
      }

      expect model.pins == List.filled_by(3, it => ModelPin {
        mount: game.pins.guess(it)?.mount,
        lens: game.pins.lens(it),
        aim: game.pins.aim(it),
      })
    }

    expect restore(studio, moves) == game
    if not model.locked.is_empty() { locked_games += 1 }
    if model.knock_on_count > 0 { knock_on_games += 1 }
  }

  expect 50 <= locked_games <= 250 and knock_on_games >= 30
}
