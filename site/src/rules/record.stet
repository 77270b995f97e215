// A game as it's saved. Only the moves are kept, and they're played again to load it, so nothing in
// a browser's storage can put a game in a state that the rules don't allow.
import json { Json }
import ./game { Game, Move }
import ./level { Level }
import ./studio { Studio, StudioNumber }

pub data Record { level: Level = :matinee, number: StudioNumber = 1, moves: List<Move> = [] }
pub Record is Json

// A move can be refused here if two tabs made moves at the same moment. It's left out.
pub fn restore(studio: Studio, moves: [Move]) -> Game {
  claim identical(result.studio, studio)

  var game = Game(studio)
  for move in moves {
    game.play(move) catch _ { continue }
  }

  game
}
