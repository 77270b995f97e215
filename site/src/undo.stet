// Taking back a change to a pin.
import icons { Icon }
import ./focus
import ./rules/rig { all_monitors }
import ./session
import ./wording { spoken_pin }

// What a screen reader is told. The count has it say the same words again after another Undo.
var notice = ""
var notice_count = 0

pub fn take_back() {
  monitor = session.game.monitor_to_undo() else return
  before = copy session.game.pins
  if not session.attempt(:undo) { return }
  focus.select(monitor)

  pins = session.game.pins
  knocked_off = all_monitors().filter(it => it != monitor and pins.guess(it) != before.guess(it))
  tell("Undone. " + ([monitor] + knocked_off).map(it => spoken_pin(pins, it)).join(" "))
}

// The words are soon out of date, so they don't stay.
action tell(text: Text) {
  restart if running

  @notice = text
  @notice_count += 1
  await sleep(5s)
  @notice = ""
}

pub view UndoButton() {
  <button class="undo" disabled={session.game.monitor_to_undo() is none} on.click={take_back()}>
    <Icon name={icons.undo_2}/>
    "Undo"
  </button>
  <p id="undone" class="sr-only" role="status"><span key={@notice_count}>{@notice}</span></p>
}
