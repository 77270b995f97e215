// How well a game went.
import ./game { Game }
import ./rig { Monitor, all_monitors, monitor_count }

// A camera is found if its pin has the right mount, lens and aim.
pub data Score { cameras_found: Int, clean_cues: Int, cue_count: Int }

pub fn Score.of(game: Game) -> Score {
  claim result.cameras_found
    == range_list(0, monitor_count).count(monitor => is_right(game, monitor))
  claim result.clean_cues == range_list(0, game.cuts.size).count(index => is_clean_cut(game, index))
  claim result.cue_count == 8
  claim (result.cameras_found == monitor_count)
    == every monitor: Monitor { is_right(game, monitor) }

  Score {
    cameras_found: all_monitors().count(monitor => game.is_found(monitor)),
    clean_cues: game.cuts.count(cut => cut.verdict == :whole),
    cue_count: game.studio.dance.cues.size,
  }
}

spec fn is_right(game: Game, monitor: Int) -> Bool {
  0 <= monitor < monitor_count and game.pins.guess(monitor) == game.studio.rig.cameras[monitor]
}

spec fn is_clean_cut(game: Game, index: Int) -> Bool {
  0 <= index < game.cuts.size
    and game.studio.bears_out(:whole, game.cuts[index].monitor, game.studio.dance.cues[index])
}

pub type Stars = Int where 0 <= it <= 3

pub fn Score.stars(self) -> Stars {
  // Each wrong pin or missed cue is a mistake.
  spec misses = (12 - @cameras_found) + (@cue_count - @clean_cues)
  claim (result == 3) == (misses == 0)
  claim if misses >= 0 {
    (result >= 2) == (misses <= 4) and (result >= 1) == (misses <= 10)
  }

  mistakes = monitor_count - @cameras_found + @cue_count - @clean_cues
  if mistakes == 0 { 3 } else if mistakes <= 4 { 2 } else if mistakes <= 10 { 1 } else { 0 }
}

pub proof fn only_a_flawless_show_has_three_stars(game: Game) {
  require game.phase == :wrapped

  claim (Score.of(game).stars() == 3)
    == ((every monitor: Monitor { game.standing(monitor) == :confirmed })
      and every cut in game.cuts { cut.verdict == :whole })
}

pub fn star_row(stars: Stars) -> Text { "★".repeat(stars) + "☆".repeat(3 - stars) }
