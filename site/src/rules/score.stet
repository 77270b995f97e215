// How well a game went.
import ./game { Game }
import ./rig { all_monitors, monitor_count }

// A camera is found if its pin has both the right mount and the right lens.
pub data Score { cameras_found: Int, clean_cues: Int, cue_count: Int }

pub fn Score.of(game: Game) -> Score {
  Score {
    cameras_found: all_monitors().count(monitor => game.is_found(monitor)),
    clean_cues: game.cuts.count(cut => cut.verdict == :whole),
    cue_count: game.studio.dance.cues.size,
  }
}

pub type Stars = Int where 0 <= it <= 3

pub fn Score.stars(self) -> Stars {
  mistakes = monitor_count - @cameras_found + @cue_count - @clean_cues
  if mistakes == 0 { 3 } else if mistakes <= 4 { 2 } else if mistakes <= 10 { 1 } else { 0 }
}

pub fn star_row(stars: Stars) -> Text { "★".repeat(stars) + "☆".repeat(3 - stars) }
