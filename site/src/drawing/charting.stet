// Chooses what goes on the plan. It has no vars, so that claims can be made about it.
import ../rules/camera { Camera }
import ../rules/dance { Cue }
import ../rules/game { Game }
import ../rules/layout { Layout }
import ../rules/rig { Monitor }
import ../rules/stage { Figure }
import ./chart { Chart }

// `layout` has any prop that's being dragged, and `trial` is the camera whose view is lit.
pub fn setup_chart(game: Game, layout: Layout, trial: Camera?) -> Chart {
  level = game.studio.level
  flashed = (game.shown_layout() else layout).figures()
  Chart {
    level,
    scene: :setup(layout.figures(), flashed),
    cameras: game.plan().cameras(),
    cone: trial,
    blockers: if level.has_shadows() { flashed } else { [] },
  }
}

// Except in the matinee, the scenery's shadows are shown only once the cut has been made.
pub fn cue_chart(game: Game, cue: Cue, watched: Monitor) -> Chart {
  claim result.scene == :cue(game.studio.dance.scenery, Figure { kind: :dancer, spot: cue.mark })
  claim result.cone
    == if game.phase == :wrapped {
      game.studio.rig.cameras[watched]
    } else {
      game.pins.guess(watched)
    }

  claim if game.phase == :calling and game.studio.level != :matinee {
    result.blockers.is_empty()
  } else {
    result.blockers == game.studio.dance.scenery
  }

  studio = game.studio
  has_shadows = studio.level.has_shadows() or game.phase != :calling
  Chart {
    level: studio.level,
    scene: :cue(studio.dance.scenery, cue.dancer()),
    cameras: game.plan().cameras(),
    cone: game.plan().guess(watched),
    blockers: if has_shadows { studio.dance.scenery } else { [] },
  }
}
