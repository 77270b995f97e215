// The game that's being played, and what the player is looking at.
import widgets/toasts
import ./drawing/feed { Feed }
import ./drawing/shot { Shot }
import ./rules/camera { Camera }
import ./rules/game { Game, Move }
import ./rules/studio { Studio }

pub var game = Game(Studio(:matinee, 1))

// Tells the player why, if the move is refused.
pub fn play(move: Move) {
  @game.play(move) catch refusal { toasts.show(refusal.reason) }
}

// What a camera would be showing now.
pub fn feed(camera: Camera) -> Feed {
  layout = @game.shown_layout() else return :color_bars
  :shot(Shot { camera, figures: layout.figures() })
}
