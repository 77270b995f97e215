// Taking back a change to a pin.
import icons { Icon }
import ./focus
import ./session

pub fn take_back() {
  monitor = session.game.monitor_to_undo() else return
  if not session.attempt(:undo) { return }
  focus.select(monitor)
}

pub view UndoButton() {
  <button class="undo" disabled={session.game.monitor_to_undo() is none} on.click={take_back()}>
    <Icon name={icons.undo_2}/>
    "Undo"
  </button>
}
