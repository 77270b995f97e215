// Running the show: going live, cutting, calling the next cue, and offering another show. pace.stet
// says when a press that would do one of those is ignored.
import widgets/dialog
import ./focus
import ./new_show
import ./rules/rig { monitor_count }
import ./session

pub action advance() {
  skip if running

  match session.game.phase {
    :setting_up => if await is_sure_to_go_live() { session.play(:go_live) }
    :calling => session.play(:cut_to(focus.selected))
    :performing => session.play(:next_cue)
    :wrapped => new_show.open()
  }
}

// If another tab changes the game, the question about going live is no longer about this one.
task withdraw_question {
  restart on session.game

  advance.stop()
}

// There's nothing to ask if the game will refuse anyway, or if the player can learn nothing more.
fn is_sure_to_go_live() -> Bool {
  game = session.game
  doubtful = monitor_count - game.count_standing(:confirmed)
  if game.pins.placed_count() < monitor_count or doubtful == 0 { return true }
  if game.flashes_left() == 0 and game.checks_left() == 0 and game.wrong_count() == 0 {
    return true
  }

  await dialog.confirm(
    "Go live with {doubtful.with_noun("pin", "pins")} unconfirmed?",
    detail: "The plan can't be changed once the show has started.",
    accept: "Start the show",
    decline: "Not yet",
  )
}
