// The game that's being played. It's saved at each move, and is the same in every tab.
import storage
import widgets/toasts
import ./rules/game { Move }
import ./rules/level { Level }
import ./rules/record { Record, restore }
import ./rules/studio { Studio, StudioNumber }
import ./sound

live saved = storage.slot("game", Record {})

// These are apart from the moves so that the studio isn't made again after each one.
pub live level = @saved.value.level
pub live number = @saved.value.number
live studio = Studio(@level, @number)

pub live game = restore(@studio, @saved.value.moves)
pub live has_begun = not @saved.value.moves.is_empty()
pub live is_under_way = @has_begun and @game.phase != :wrapped

// Tells the player why, if the move is refused.
pub fn play(move: Move) { _ = attempt(move) }

// Plays a move, and returns whether it was made.
pub fn attempt(move: Move) -> Bool {
  var trial = copy @game
  trial.play(move) catch refusal {
    toasts.show(refusal.reason)
    return false
  }

  is_made = save(Record { ..@saved.value, moves: @saved.value.moves + [move] })
  if is_made { sound.announce(move) }
  is_made
}

// Returns whether the show was started.
pub fn start(new_level: Level, new_number: StudioNumber) -> Bool {
  save(Record { level: new_level, number: new_number })
}

// A tab can miss another's saves. What its player chose was then meant for a game that's gone, so
// the tab only catches up, and this returns false.
fn save(next: Record) -> Bool {
  shown = copy @saved.value
  is_saved = @saved.change(it => {
    if it != shown { return false }
    it = copy next
    true
  })

  if not is_saved {
    toasts.show("Another tab has changed the game. Take a look, and try again.")
  }

  is_saved
}
