// The director, who says what to do next.
import icons { Icon }
import ./rules/game { Game }
import ./rules/rig { monitor_count }
import ./session

fn advice(game: Game) -> Text {
  match game.phase {
    :setting_up => setup_advice(game)
    :calling =>
      "The scenery is in and we're live! Select a camera that can see all of Pip, then cut to it."
    :performing => "Lights up! The wall shows what every camera got."
    :wrapped => "That's a wrap. The plan now shows where the cameras really were."
  }
}

fn setup_advice(game: Game) -> Text {
  unpinned = game.count_standing(:unpinned)
  wrong = game.wrong_count()
  if game.flashes.is_empty() {
    "Twelve monitors and no floor plan! Drag Pip and the poles where you like, then flash the lights."
  } else if game.shown_layout() != game.layout {
    "The monitors still show the last flash. Flash again, or press its number to put the props back."
  } else if unpinned == monitor_count {
    setting = if game.studio.level.has_aims() { "lens and aim" } else { "lens" }
    "Select a monitor, work out where its camera stands, and press that mount. Then choose its {setting}."
  } else if wrong > 0 {
    "{wrong.with_noun("pin is", "pins are")} wrong. Look again at which prop is nearest, and how big Pip is."
  } else if unpinned > 0 {
    "{unpinned.with_noun("monitor", "monitors")} to go. Every check covers all the pins on the plan."
  } else if game.count_standing(:confirmed) == monitor_count {
    "That's all twelve confirmed. Places, everyone. Go live!"
  } else if game.checks_left() > 0 {
    "They're all pinned. Check them, or trust your eye and go live."
  } else {
    "There are no checks left. Take one last look, and go live."
  }
}

// This doesn't go by what the monitors show, so that the director knows nothing of the cameras.
fn can_search(game: Game) -> Bool {
  game.studio.level.has_aims()
    and game.phase == :setting_up
    and game.flashes_left() > 0
    and game.count_standing(:confirmed) < monitor_count
}

pub view Director() {
  <div class="director">
    <Icon name={icons.headset}/>
    <p id="director" role="status">
      {advice(session.game)}
      if can_search(session.game) {
        <small>" Only floor on a monitor? Move props to the edge and flash again."</small>
      }
    </p>
  </div>
}
