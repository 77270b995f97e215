// The game that's being played.
import widgets/toasts
import ./rules/game { Game, Move }
import ./rules/studio { Studio }

pub var game = Game(Studio(:matinee, 1))

// Tells the player why, if the move is refused.
pub fn play(move: Move) {
  @game.play(move) catch refusal { toasts.show(refusal.reason) }
}
