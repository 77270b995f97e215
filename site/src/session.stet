// The game that's being played. It's saved at each move, and is the same in every tab.
import storage
import widgets/toasts
import ./rules/game { Move }
import ./rules/level { Level }
import ./rules/record { Record, restore }
import ./rules/studio { Studio, StudioNumber }
import ./sound

live saved = storage.slot("game", Record {})

// These are apart from the moves so that the studio isn't made again after each one.
pub live level = @saved.value.level
pub live number = @saved.value.number
live studio = Studio(@level, @number)

pub live game = restore(@studio, @saved.value.moves)
pub live is_under_way = not @saved.value.moves.is_empty() and @game.phase != :wrapped

// Tells the player why, if the move is refused.
pub fn play(move: Move) {
  var trial = copy @game
  trial.play(move) catch refusal { return toasts.show(refusal.reason) }

  // Another tab may have started a new show that this one hasn't heard of yet.
  show = (@level, @number)
  is_made = @saved.change(it => {
    if (it.level, it.number) != show { return false }
    it.moves.push(move)
    true
  })

  if is_made { sound.announce(move) }
}

pub fn start(new_level: Level, new_number: StudioNumber) {
  @saved.set(Record { level: new_level, number: new_number })
}
