import ./rig { letter }

fn evening() -> Game { Game(Studio(:evening, 1)) }

fn pin_truly(edit game: Game, monitor: Monitor) {
  camera = game.camera(monitor)
  game.play(:pin(monitor, camera.mount))
  game.play(:set_lens(monitor, camera.lens))
}

fn on_air() -> Game {
  var game = evening()
  for monitor in 0..monitor_count { game.play(:pin(monitor, monitor + 1)) }
  game.play(:go_live)
  game
}

test "a flash isn't spent on frames that the player has, and the flashes run out" {
  var game = Game(Studio(:premiere, 1))
  game.play(:flash)
  expect game.play(:flash) fails Refusal.same_layout
  game.play(:place(:mascot, Spot { x: 0, y: 100 }))
  expect game.shown_layout() == Layout() and game.flashes_left() == 1
  game.play(:flash)
  expect game.shown_layout() == game.layout
  expect game.play(:place(:mascot, Spot { x: 0, y: 200 })) fails Refusal.no_flashes_left

  game.play(:recall(0))
  expect game.shown_layout() == Layout() and game.layout == Layout()
  expect game.play(:recall(2)) fails Refusal.not_now
}

test "a check locks the pins that are right, and isn't spent twice on the same ones" {
  var game = evening()
  expect game.play(:check) fails Refusal.nothing_to_check
  pin_truly(edit game, 0)
  game.play(:pin(1, game.camera(2).mount))
  game.play(:check)
  expect game.standing(0) == :confirmed and game.standing(1) == :wrong_mount
  expect game.play(:check) fails Refusal.nothing_to_check
  expect game.play(:unpin(0)) fails Refusal.already_certain
  expect game.play(:set_lens(0, :wide)) fails Refusal.already_certain
  expect game.play(:pin(1, game.camera(0).mount)) fails Refusal.already_certain
  expect game.checks_left() == 2
}

test "the matinee has no outer ring" {
  var game = Game(Studio(:matinee, 1))
  expect game.play(:pin(0, 13)) fails Refusal.no_such_mount
}

test "a new aim is new to the next check, an old one has its old answer, and a right one is locked" {
  var game = Game(Studio(:tour, 270))
  expect game.camera(0) == Camera { mount: 6, lens: :tight, aim: :left }
  for move in [Move.pin(0, 6), :set_lens(0, :tight), :check] { game.play(move) }
  expect game.standing(0) == :wrong_aim and game.wrong_count() == 1
  game.play(:set_aim(0, :left))
  expect game.standing(0) == :right_mount and game.wrong_count() == 0
  game.play(:set_aim(0, :middle))
  expect game.standing(0) == :wrong_aim
  expect game.play(:check) fails Refusal.nothing_to_check
  game.play(:set_aim(0, :left))
  game.play(:check)
  expect game.standing(0) == :confirmed
  expect game.play(:set_aim(0, :right)) fails Refusal.already_certain
}

test "a pin can be turned only on Tour" {
  var game = Game(Studio(each(:matinee, :evening, :premiere), 1))
  expect game.play(:set_aim(0, :left)) fails Refusal.no_turning
}

test "the show needs twelve pins, and then the plan is closed" {
  var game = evening()
  for monitor in 1..monitor_count { pin_truly(edit game, monitor) }
  expect game.play(:go_live) fails Refusal.pins_missing
  pin_truly(edit game, 0)
  game.play(:go_live)
  expect game.play(:unpin(0)) fails Refusal.not_now
  expect game.play(:flash) fails Refusal.not_now
}

test "each cue takes one cut, and the show wraps after the eighth" {
  var game = on_air()
  for index in 0..8 {
    expect game.phase == :calling and game.cue_index() == index
    expect game.play(:next_cue) fails Refusal.not_now
    game.play(:cut_to(index))
    expect game.cue_index() == index
    expect game.play(:cut_to(11)) fails Refusal.not_now
    game.play(:next_cue)
  }

  expect game.phase == :wrapped and game.cuts.map(cut => cut.monitor) == [0, 1, 2, 3, 4, 5, 6, 7]
}

test "no run of moves loosens a confirmed pin" (moves: List<Move>) {
  var game = evening()
  pin_truly(edit game, 0)
  game.play(:check)
  for move in moves {
    game.play(move) catch _ { continue }
    expect game.standing(0) == :confirmed
  }
}

// In this studio, A is on mount 7 and wide, B is on 10 and wide, and C is on 8 and medium.
fn matinee_after(moves: [Move]) -> Game {
  var game = Game(Studio(:matinee, 2))
  for move in moves { game.play(move) }
  game
}

// What each Undo leaves on the plan, until there's nothing more to take back.
fn undo_all(take game: Game) -> List<Text> {
  var plans = List<Text>()
  while game.monitor_to_undo() is some(selected) {
    game.play(:undo)
    pins = all_monitors().filter_map(it => "{letter(it)}{(try game.pins.guess(it)).mount}")
    plans.push("{letter(selected)}: {pins.join(" ")}".trim())
  }

  expect game.play(:undo) fails Refusal.nothing_to_undo
  plans
}

test "Undo goes back through the changes, and past presses that altered nothing" {
  expect undo_all(matinee_after([:unpin(0), :set_lens(0, :medium)])) == []
  expect undo_all(matinee_after([:pin(0, 1), :pin(1, 2), :pin(1, 2), :pin(1, 1), :unpin(1)]))
    == ["B: B1", "B: A1 B2", "B: A1", "A:"]
}

test "Undo passes over a confirmed pin's changes, to reach the ones before" {
  expect undo_all(matinee_after([:pin(2, 8), :check])) == []
  expect undo_all(matinee_after([:pin(1, 1), :pin(0, 7), :set_lens(0, :wide), :check])) == ["B: A7"]
}

test "Undo doesn't knock a confirmed pin off the mount that another had left" {
  expect undo_all(matinee_after([:pin(0, 8), :pin(0, 3), :pin(2, 8), :check])) == []
  expect undo_all(matinee_after([:pin(0, 8), :pin(2, 8), :check])) == []
}

test "Undo doesn't pull a confirmed pin back to the mount that it was knocked off" {
  expect undo_all(matinee_after([:pin(2, 1), :pin(1, 1), :pin(2, 8), :check])) == []
}

test "Undo leaves a pin that it has passed over, even where an earlier change left it just the same" {
  expect undo_all(matinee_after([:pin(0, 3), :pin(0, 8), :pin(0, 3), :pin(2, 8), :check])) == []
}

// A can't go back to 8. So its knocking B off stays, and so does B's knocking D off, but E is free.
test "a change that's passed over for the sake of a later one holds its own pins in turn" {
  moves: List<Move> = [:pin(3, 1), :pin(4, 5), :pin(1, 1), :pin(0, 1), :pin(5, 6), :pin(0, 8)]
  expect undo_all(matinee_after(moves + [:pin(0, 3), :pin(2, 8), :check]))
    == ["F: A3 C8 E5", "E: A3 C8"]
}

// B can't go back to 8, so A can't go back to 1. Once B has left it could, but it's been passed.
test "Undo knocks off no pin that's stuck, and never comes back to a change that it passed" {
  moves: List<Move> = [
    :pin(3, 5), :pin(0, 1), :pin(1, 8), :pin(0, 2), :pin(1, 1), :pin(2, 8), :check,
  ]
  expect undo_all(matinee_after(moves)) == ["D: A2 B1 C8"]
  expect undo_all(matinee_after(moves + [:undo, :pin(1, 10), :set_lens(1, :wide), :check])) == []
}

test "there's no Undo once the show has started" {
  var game = on_air()
  expect game.monitor_to_undo() is none
  expect game.play(:undo) fails Refusal.not_now
}
