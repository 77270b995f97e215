// A game as it's saved. Only the moves are kept, and they're played again to load it, so nothing in
// a browser's storage can put a game in a state that the rules don't allow.
import json { Json }
import ./game { Game, Move }
import ./level { Level }
import ./studio { Studio, StudioNumber }

pub data Record { level: Level = :matinee, number: StudioNumber = 1, moves: List<Move> = [] }
pub Record is Json

// A save that's old, or was written by hand, can have a move that's refused. It's left out.
pub fn restore(studio: Studio, moves: [Move]) -> Game {
  claim identical(result.studio, studio)
  claim identical(result, played_out(studio, moves))

  var game = Game(studio)
  for at, move in moves {
    invariant identical(game, played_out(studio, moves[..at]))

    game.play(move) catch _ { continue }
  }

  game
}

// Where a player is left by trying each of these moves in turn, from the start.
spec fn played_out(studio: Studio, moves: [Move]) -> Game {
  last = moves.last() else return Game(studio)
  played_out(studio, moves[..moves.size - 1]).after(last)
}

// Once a move is added to the record, loading gives the game as that move left it.
pub proof fn comes_back_as_left(studio: Studio, before: [Move], move: Move, saved: [Move]) {
  require saved == before + [move]

  claim identical(restore(studio, saved), restore(studio, before).after(move))
}

// Nothing is lost on the way through JSON.
pub proof fn reads_back(record: Record) { claim json.decode<Record>(json.encode(record)) == record }
