// Proves that the puzzle stays a secret. Each proof takes two games whose real cameras may differ
// in any way that the checks so far haven't shown, and finds that the player sees no difference.
// Nothing calls this code.
import ./drawing/charting { cue_chart, setup_chart }
import ./rules/camera { Mount }
import ./rules/dance { Cue }
import ./rules/game { Game, Move, Refusal, can_take_back, is_done, undone_index }
import ./rules/layout { Layout }
import ./rules/pins { Standing, answer }
import ./rules/rig { Monitor }

// The show hasn't wrapped, the player has done the same in both, and each check gave the same
// answers.
spec fn are_alike(a: Game, b: Game) -> Bool {
  a.phase != :wrapped
    and a.phase == b.phase
    and a.studio.level == b.studio.level
    and a.layout == b.layout
    and a.flashes == b.flashes
    and a.shown_flash == b.shown_flash
    and a.pins == b.pins
    and a.changes == b.changes
    and a.checks == b.checks
    and a.cuts.size == b.cuts.size
    and every check in a.checks {
      every monitor: Monitor {
        answer(check.guess(monitor), a.studio.rig.cameras[monitor])
          == answer(check.guess(monitor), b.studio.rig.cameras[monitor])
      }
    }
}

// A pin's mark, and the counts that the director and the toolbar go by.
pub proof fn marks_keep_it(a: Game, b: Game, standing: Standing) {
  require are_alike(a, b)

  claim every monitor: Monitor { a.standing(monitor) == b.standing(monitor) }
  claim a.count_standing(standing) == b.count_standing(standing)
  claim a.wrong_count() == b.wrong_count()
}

// The pins on the plan, what a press or a hover would do, and all that's painted.
pub proof fn plan_keeps_it(
  a: Game,
  b: Game,
  selected: Monitor,
  mount: Mount,
  hovered: Mount?,
  layout: Layout,
  cue: Cue,
) {
  require are_alike(a, b)

  claim a.plan() == a.pins and b.plan() == a.pins
  claim a.would_pin(selected, mount) == b.would_pin(selected, mount)
  claim setup_chart(a, layout, a.trial(selected, hovered))
    == setup_chart(b, layout, b.trial(selected, hovered))
  claim if a.studio.dance == b.studio.dance {
    cue_chart(a, cue, selected) == cue_chart(b, cue, selected)
  }

  marks_keep_it(a, b, :confirmed)
}

// Whether Undo is disabled, which change it would take back, and which monitor it would select.
pub proof fn undo_keeps_it(a: Game, b: Game) {
  require are_alike(a, b)

  claim undone_index(a) == undone_index(b)
  claim a.monitor_to_undo() == b.monitor_to_undo()

  marks_keep_it(a, b, :confirmed)
  prove every index in 0..a.changes.size { can_take_back(a, index) == can_take_back(b, index) }
}

// A move is refused in both games, for the same reason, or in neither. And they're still alike
// afterward, unless it was a check that went through, or it wrapped the show.
pub fn moves_keep_it(edit a: Game, edit b: Game, move: Move) -> ProofOnly<Bool> fails nothing {
  claim result

  spec were_alike = are_alike(a, b)
  prove if were_alike {
    every monitor: Monitor { a.standing(monitor) == b.standing(monitor) }
  }

  proof if were_alike { undo_keeps_it(a, b) }
  in_a = refusal_of(edit a, move)
  in_b = refusal_of(edit b, move)

  // There are too many paths to compare at once, so this takes a few kinds of move at a time.
  prove if were_alike and move is :undo { in_a == in_b }
  prove if were_alike and move is :pin(_, _) { in_a == in_b }
  prove if were_alike and move is :unpin(_) | :set_lens(_, _) | :set_aim(_, _) { in_a == in_b }
  prove if were_alike and move is :check { in_a == in_b }
  prove if were_alike and move is :place(_, _) | :flash | :recall(_) { in_a == in_b }
  prove if were_alike and move is :go_live | :cut_to(_) | :next_cue { in_a == in_b }
  prove if were_alike { in_a == in_b }
  proof if were_alike and in_a is none { outcomes_keep_it(move, old a, old b, a, b) }
  is_paid_for = move is :check and in_a is none
  proof_only(
    if were_alike {
      in_a == in_b and (are_alike(a, b) or is_paid_for or a.phase == :wrapped)
    }
  )
}

// Once a move has gone through in both games, all that matters of it is what `is_done` says.
proof fn outcomes_keep_it(move: Move, a: Game, b: Game, next_a: Game, next_b: Game) {
  require are_alike(a, b) and is_done(move, a, next_a) and is_done(move, b, next_b)
  require identical(next_a.studio, a.studio) and identical(next_b.studio, b.studio)

  claim are_alike(next_a, next_b) or move is :check or next_a.phase == :wrapped

  undo_keeps_it(a, b)
  prove next_a.pins == next_b.pins
  prove next_a.changes == next_b.changes
}

fn refusal_of(edit game: Game, move: Move) -> Refusal? {
  claim identical(game.studio, old game.studio)
  claim if result is none { is_done(move, old game, game) } else { identical(game, old game) }

  game.play(move) catch refusal { return refusal }
  none
}
