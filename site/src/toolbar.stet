// The buttons under the plan.
import icons { Icon }
import ./focus
import ./pace { PacedButton }
import ./rules/rig { letter, monitor_count }
import ./session
import ./show
import ./undo { UndoButton }

pub view Toolbar() {
  <div class="toolbar" class.with-undo={session.game.phase == :setting_up}>
    if session.game.phase == :setting_up {
      <UndoButton/>
      <FlashButtons/>
      <CheckButton/>
    } else {
      <RunningOrder/>
    }
    <ShowButton/>
  </div>
}

view FlashButtons() {
  live game = session.game
  live is_worth_flashing = @game.flashes_left() > 0 and not @game.flashes.has(@game.layout)

  <button
    class.primary={@is_worth_flashing}
    aria-label="Flash the lights"
    disabled={@game.flashes_left() == 0}
    on.click={session.play(:flash)}
  >
    <Icon name={icons.zap}/>
    "Flash"
    <small id="flashes-left">"{@game.flashes_left()} left"</small>
  </button>
  if @game.flashes.any(flashed => flashed != @game.layout) {
    <div class="segmented" role="group" aria-label="Flashes so far">
      for index in 0..@game.flashes.size {
        <button
          aria-label="Show flash {index + 1}"
          aria-pressed={index == @game.shown_flash}
          on.click={session.play(:recall(index))}
        >
          "{index + 1}"
        </button>
      }
    </div>
  }
}

view CheckButton() {
  live game = session.game

  <button
    class="end"
    aria-label="Check the pins"
    disabled={@game.checks_left() == 0 or @game.pins.placed_count() == 0}
    on.click={session.play(:check)}
  >
    <Icon name={icons.list_checks}/>
    "Check"
    <small id="checks-left">"{@game.checks_left()} left"</small>
  </button>
}

view RunningOrder() {
  <ol aria-label="Cues">
    for index, cue in session.game.studio.dance.cues key index {
      if session.game.cuts.get(index) is some(cut) {
        is_clean = cut.verdict == :whole
        <li
          class={if is_clean { "done tone-good" } else { "done missed tone-bad" }}
          aria-label="{cue.step.title}: {if is_clean { "clean" } else { "missed" }}"
        >
          {letter(cut.monitor)}
        </li>
      } else {
        <li aria-current={index == session.game.cue_index()}>"{index + 1}"</li>
      }
    }
  </ol>
}

// One button runs the whole show, so the focus can stay on it.
view ShowButton() {
  live game = session.game
  live is_ready = @game.pins.placed_count() == monitor_count

  <PacedButton
    class="show-button"
    class.live={@is_ready and @game.phase is :setting_up | :calling}
    class.primary={@game.phase is :performing | :wrapped}
    on.press={show.advance()}
  >
    match @game.phase {
      :setting_up => "Go live"
      :calling => "Cut to {letter(focus.selected)}"
      :wrapped => "Next show"
      :performing => if @game.cuts.size < @game.studio.dance.cues.size {
        "Next cue"
      } else {
        "Wrap up"
      }
    }
  </PacedButton>
}
