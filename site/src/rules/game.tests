fn evening() -> Game { Game(Studio(:evening, 1)) }

fn pin_truly(edit game: Game, monitor: Monitor) {
  camera = game.camera(monitor)
  game.play(:pin(monitor, camera.mount))
  game.play(:set_lens(monitor, camera.lens))
}

fn on_air() -> Game {
  var game = evening()
  for monitor in 0..monitor_count { game.play(:pin(monitor, monitor + 1)) }
  game.play(:go_live)
  game
}

test "a flash isn't spent on frames that the player has, and the flashes run out" {
  var game = Game(Studio(:premiere, 1))
  game.play(:flash)
  expect game.play(:flash) fails Refusal.same_layout
  game.play(:place(:mascot, Spot { x: 0, y: 100 }))
  expect game.shown_layout() == Layout() and game.flashes_left() == 1
  game.play(:flash)
  expect game.shown_layout() == game.layout
  expect game.play(:place(:mascot, Spot { x: 0, y: 200 })) fails Refusal.no_flashes_left

  game.play(:recall(0))
  expect game.shown_layout() == Layout() and game.layout == Layout()
  expect game.play(:recall(2)) fails Refusal.not_now
}

test "a check locks the pins that are right, and isn't spent twice on the same ones" {
  var game = evening()
  expect game.play(:check) fails Refusal.nothing_to_check
  pin_truly(edit game, 0)
  game.play(:pin(1, game.camera(2).mount))
  game.play(:check)
  expect game.standing(0) == :confirmed and game.standing(1) == :wrong_mount
  expect game.play(:check) fails Refusal.nothing_to_check
  expect game.play(:unpin(0)) fails Refusal.already_certain
  expect game.play(:set_lens(0, :wide)) fails Refusal.already_certain
  expect game.play(:pin(1, game.camera(0).mount)) fails Refusal.already_certain
  expect game.checks_left() == 2
}

test "the matinee has no outer ring" {
  var game = Game(Studio(:matinee, 1))
  expect game.play(:pin(0, 13)) fails Refusal.no_such_mount
}

test "a new aim is new to the next check, an old one has its old answer, and a right one is locked" {
  var game = Game(Studio(:tour, 270))
  expect game.camera(0) == Camera { mount: 6, lens: :tight, aim: :left }
  for move in [Move.pin(0, 6), :set_lens(0, :tight), :check] { game.play(move) }
  expect game.standing(0) == :wrong_aim and game.wrong_count() == 1
  game.play(:set_aim(0, :left))
  expect game.standing(0) == :right_mount and game.wrong_count() == 0
  game.play(:set_aim(0, :middle))
  expect game.standing(0) == :wrong_aim
  expect game.play(:check) fails Refusal.nothing_to_check
  game.play(:set_aim(0, :left))
  game.play(:check)
  expect game.standing(0) == :confirmed
  expect game.play(:set_aim(0, :right)) fails Refusal.already_certain
}

test "a pin can be turned only on Tour" {
  var game = Game(Studio(each(:matinee, :evening, :premiere), 1))
  expect game.play(:set_aim(0, :left)) fails Refusal.no_turning
}

test "the show needs twelve pins, and then the plan is closed" {
  var game = evening()
  for monitor in 1..monitor_count { pin_truly(edit game, monitor) }
  expect game.play(:go_live) fails Refusal.pins_missing
  pin_truly(edit game, 0)
  game.play(:go_live)
  expect game.play(:unpin(0)) fails Refusal.not_now
  expect game.play(:flash) fails Refusal.not_now
}

test "each cue takes one cut, and the show wraps after the eighth" {
  var game = on_air()
  for index in 0..8 {
    expect game.phase == :calling and game.cue_index() == index
    expect game.play(:next_cue) fails Refusal.not_now
    game.play(:cut_to(index))
    expect game.cue_index() == index
    expect game.play(:cut_to(11)) fails Refusal.not_now
    game.play(:next_cue)
  }

  expect game.phase == :wrapped and game.cuts.map(cut => cut.monitor) == [0, 1, 2, 3, 4, 5, 6, 7]
}

test "no run of moves loosens a confirmed pin" (moves: List<Move>) {
  var game = evening()
  pin_truly(edit game, 0)
  game.play(:check)
  for move in moves {
    game.play(move) catch _ { continue }
    expect game.standing(0) == :confirmed
  }
}
