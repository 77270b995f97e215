// Undo takes back the latest change to a pin that it can. It passes over a change that would alter
// a confirmed pin or put two pins on a mount, and then over every earlier change to the same pins.
// undo_spec.stet says that exactly, and undo_proofs.stet has the lemmas.
part of game

// A change that the player made to one monitor's pin, which may have knocked another off its mount.
pub data Change {
  monitor: Monitor,
  before: Pins,
  after: Pins,
  // The pins of the changes that came next, and that an Undo has since passed over and dropped.
  dropped_pins: List<Monitor> = [],
}

fn Change.alters(self, monitor: Monitor) -> Bool { @before.differs_at(@after, monitor) }

// Every change to a pin comes through here, so that Undo has it.
inline fn Game.change_pin(edit self, monitor: Monitor, alter: fn(edit Pins)) {
  @refuse_if_confirmed(monitor)
  before = copy @pins
  alter(edit @pins)
  if @pins != before { @changes.push(Change { monitor, before, after: @pins }) }
}

// The changes that were passed over are dropped too, or a later Undo could reach them out of order.
fn Game.undo(edit self) {
  proved require @phase == :setting_up

  claim if succeeds {
    any change in old @changes { is_reversal(change, old @pins, @pins) }
  }

  claim if not has_lock(old @pins, @studio, @checks) and old @changes.last() is some(latest) {
    succeeds and @pins == latest.before and @changes.size == old @changes.size - 1
  }

  proof nothing_is_passed_without_a_lock(self)
  (index, pins) = @next_undo() else fail Refusal.nothing_to_undo
  passed = @passed_pins(index)
  proof undo_retraces(self, index, pins)
  @pins = pins
  @changes.truncate(index)
  if index > 0 { @changes[index - 1].dropped_pins += passed }
}

// The monitor whose change the next Undo would take back, if there's one that it can.
pub fn Game.monitor_to_undo(self) -> Monitor? {
  claim (result is not none) == is_legal(self, :undo)
  claim if result is some(monitor) { monitor == undone_change(self)?.monitor }

  if @phase != :setting_up { return none }
  (index, _) = try @next_undo()
  @changes[index].monitor
}

// The position of the change that the next Undo takes back, and the pins that it leaves.
fn Game.next_undo(self) -> (Size, Pins)? {
  claim match result {
    some((index, pins)) => index == undone_index(self) and are_put_back(self, index, pins)
    none => undone_index(self) is none
  }

  for index in reverse 0..@changes.size {
    if @pins_without(index) is some(pins) { return (index, pins) }
  }

  none
}

// The pins once a change is taken back, or none if Undo has to pass over it.
fn Game.pins_without(self, index: Size) -> Pins? {
  proved require index < @changes.size

  claim (result is not none) == can_take_back(self, index)
  claim if result is some(pins) { are_put_back(self, index, pins) }

  change = @changes[index]
  is_stuck = all_monitors().any(monitor => {
    change.alters(monitor) and (@standing(monitor) == :confirmed or @has_passed(monitor, index))
  })

  prove every monitor: Monitor {
    change.alters(monitor) != is_same_pin(change.before, change.after, monitor)
  }

  if is_stuck { return none }
  pins = try @pins.with_difference(change.after, change.before)
  prove every monitor: Monitor { pin_state(pins, monitor) == put_back(change, @pins, monitor) }
  pins
}

// Whether Undo, on its way to the change at `index`, has passed over a later one to this pin. That
// may be a change that's still listed, or one that was dropped.
fn Game.has_passed(self, monitor: Monitor, index: Size) -> Bool {
  proved require index < @changes.size

  claim result == is_passed_after(self, index, monitor)

  @changes[index].dropped_pins.has(monitor)
    or @changes[index + 1..].any(later => later.alters(monitor) or later.dropped_pins.has(monitor))
}

fn Game.passed_pins(self, index: Size) -> List<Monitor> {
  proved require index < @changes.size

  claim result == all_monitors().filter(monitor => is_passed_after(self, index, monitor))

  all_monitors().filter(monitor => @has_passed(monitor, index))
}
