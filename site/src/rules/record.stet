// A game as it's saved. Only the moves are kept, and they're played again to load it, so nothing in
// a browser's storage can put a game in a state that the rules don't allow.
import json { Json }
import ./game { Game, Move, can_take_back, is_passed_after, undone_index }
import ./level { Level }
import ./rig { Monitor, all_monitors }
import ./studio { Studio, StudioNumber }

pub data Record { level: Level = :matinee, number: StudioNumber = 1, moves: List<Move> = [] }
pub Record is Json

// A save that's old, or was written by hand, can have a move that's refused. It's left out.
pub fn restore(studio: Studio, moves: [Move]) -> Game {
  claim identical(result.studio, studio)
  claim identical(result, played_out(studio, moves))

  var game = Game(studio)
  for at, move in moves {
    invariant identical(game, played_out(studio, moves[..at]))

    game.play(move) catch _ { continue }
  }

  game
}

// Where a player is left by trying each of these moves in turn, from the start.
spec fn played_out(studio: Studio, moves: [Move]) -> Game {
  last = moves.last() else return Game(studio)
  after(played_out(studio, moves[..moves.size - 1]), last)
}

fn after(game: Game, move: Move) -> Game {
  var next = copy game
  next.play(move) catch _ { return game }
  next
}

// Once a move is added to the record, loading gives the game as that move left it.
pub proof fn comes_back_as_left(studio: Studio, before: [Move], move: Move, saved: [Move]) {
  require saved == before + [move]

  claim identical(restore(studio, saved), after(restore(studio, before), move))
}

// Whatever has been confirmed, a slip with a pin and then an Undo leave the game as it was.
pub proof fn a_slip_can_be_undone(game: Game, slip: Move) {
  require slip is :pin(_, _) | :unpin(_) | :set_lens(_, _) | :set_aim(_, _)

  claim if after(game, slip).pins != game.pins { after(after(game, slip), :undo) == game }

  slipped = after(game, slip)
  if slipped.pins != game.pins {
    // The slip moved no confirmed pin, so it's free to be taken back, and it's the latest change.
    prove every monitor: Monitor {
      if slipped.standing(monitor) == :confirmed {
        slipped.pins.guess(monitor) == game.pins.guess(monitor)
      }
    }

    prove can_take_back(slipped, game.changes.size)
    prove undone_index(slipped) == game.changes.size
    prove all_monitors()
      .filter(monitor => is_passed_after(slipped, game.changes.size, monitor))
      .is_empty()
    prove after(slipped, :undo).pins == game.pins
    prove after(slipped, :undo).changes == game.changes
  }
}

// Nothing is lost on the way through JSON.
pub proof fn reads_back(record: Record) { claim json.decode<Record>(json.encode(record)) == record }
