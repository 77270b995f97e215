// A game from the first flash to the last cue. It changes only by `play`.
part moves, undo, undo_spec, undo_proofs

import ./camera { Aim, Camera, Lens, Mount }
import ./dance { Cue, CueIndex }
import ./layout { Layout, Prop }
import ./picture { Verdict, is_all_seen, judge, project }
import ./pins { Pins, Standing, answer }
import ./rig { Monitor, all_monitors, monitor_count }
import ./stage { Spot }
import ./studio { Studio }

// A cue is called in the dark, and the lights come up once the player has cut to a camera.
pub type Phase = setting_up | calling | performing | wrapped

pub type Move =
  | place(prop: Prop, spot: Spot)
  | flash
  | recall(flash: Size)
  | pin(monitor: Monitor, mount: Mount)
  | unpin(monitor: Monitor)
  | set_lens(monitor: Monitor, lens: Lens)
  | set_aim(monitor: Monitor, aim: Aim)
  | undo
  | check
  | go_live
  | cut_to(monitor: Monitor)
  | next_cue

pub table Refusal  | reason: Str {
  not_now          | "That can't be done just now."
  no_room          | "There's no room for it there."
  no_flashes_left  | "There are no flashes left, so the props stay where they are."
  same_layout      | "You have these frames already. Move something before you flash again."
  no_such_mount    | "This studio has no such mount."
  no_turning       | "Every camera in this studio points at the middle."
  already_certain  | "That pin is confirmed, so it stays where it is."
  nothing_to_undo  | "There's nothing to undo."
  no_checks_left   | "There are no checks left."
  nothing_to_check | "There's no new pin to check."
  pins_missing     | "Pin all twelve monitors before you go live."
}

pub data Cut { monitor: Monitor, verdict: Verdict }

pub type Game {
  pub readonly studio: Studio,
  pub readonly phase: Phase = :setting_up,
  pub readonly layout: Layout = Layout(),
  // Where the props stood at each flash, and which of those is on the monitors.
  pub readonly flashes: List<Layout> = [],
  pub readonly shown_flash: Size = 0,
  pub readonly pins: Pins = Pins(),
  // The changes to pins that Undo hasn't reached, with the latest last.
  pub readonly changes: List<Change> = [],
  // The pins as they were at each check.
  pub readonly checks: List<Pins> = [],
  // One for each cue that has been performed.
  pub readonly cuts: List<Cut> = [],
}
  claim @flashes.size <= @studio.level.flashes and @checks.size <= @studio.level.checks
  // Once the lights have flashed, the monitors have a picture.
  claim @flashes.is_empty() or @shown_flash < @flashes.size
  // Pins are only on mounts that the plan has, and the show has all twelve.
  claim every monitor: Monitor {
    match @pins.guess(monitor) {
      some(pin) => pin.mount <= @studio.level.last_mount
      none => @phase == :setting_up
    }
  }
  // Only on Tour can a pin be turned.
  claim @studio.level == :tour or every monitor: Monitor { @pins.aim(monitor) == :middle }
  // Undo can't bring back a mount or an aim that the level doesn't have.
  claim every change in @changes {
    every monitor: Monitor {
      (if change.before.guess(monitor) is some(pin) { pin.mount <= @studio.level.last_mount })
        and (@studio.level == :tour or change.before.aim(monitor) == :middle)
    }
  }
  // A pin that any check found right is still there.
  claim every check in @checks {
    every monitor: Monitor {
      check.guess(monitor) != @studio.rig.cameras[monitor]
        or @pins.guess(monitor) == @studio.rig.cameras[monitor]
    }
  }
  // Undo can follow the changes back from the pins as they are now.
  claim every change in @changes { change.before != change.after }
  claim is_unbroken(@changes, @pins)
  claim has_lock(@pins, @studio, @checks) or has_no_dropped_pins(@changes)
  claim match @phase {
    :setting_up => @cuts.is_empty()
    :calling => @cuts.size < @studio.dance.cues.size
    :performing => 1 <= @cuts.size <= @studio.dance.cues.size
    :wrapped => @cuts.size == @studio.dance.cues.size
  }
  // Each cut has the verdict that's true of its own camera and cue, reason and all.
  claim every index, cut in @cuts {
    @studio.bears_out(cut.verdict, cut.monitor, @studio.dance.cues[index])
  }

pub fn Game.new(take studio: Studio) -> Game {
  claim identical(result.studio, studio) and result.phase == :setting_up
  claim result.flashes.is_empty() and result.checks.is_empty() and result.changes.is_empty()
  claim every monitor: Monitor {
    result.pins.guess(monitor) is none and result.pins.aim(monitor) == :middle
  }

  Game { studio }
}

pub fn Game.camera(self, monitor: Monitor) -> Camera { @studio.rig.cameras[monitor] }
pub fn Game.flashes_left(self) -> Int { @studio.level.flashes - @flashes.size }
pub fn Game.checks_left(self) -> Int { @studio.level.checks - @checks.size }

// Where the props stood for the frames that are on the monitors.
pub fn Game.shown_layout(self) -> Layout? {
  // There's no picture that a flash hasn't paid for.
  claim if @flashes.is_empty() { result is none } else { result == @flashes[@shown_flash] }

  @flashes.get(@shown_flash)
}

// The plan shows the player's pins until the show is over, and then the truth.
pub fn Game.plan(self) -> Pins {
  if @phase == :wrapped { Pins.of(@studio.rig) } else { @pins }
}

// The end of the show settles every pin, as one more check would.
pub fn Game.standing(self, monitor: Monitor) -> Standing {
  spec is_right = @pins.guess(monitor) == @studio.rig.cameras[monitor]
  claim if result == :confirmed { is_right }
  claim if result.is_wrong { not is_right }
  claim if @phase == :wrapped { result.is_wrong == not is_right }
  claim if result is :wrong_aim | :wrong_lens_and_aim { @studio.level == :tour }
  claim if @phase == :wrapped {
    result == answer(@pins.guess(monitor), @studio.rig.cameras[monitor])
  } else {
    result == @pins.standing(monitor, @studio.rig.cameras[monitor], @checks)
  }

  if @phase == :wrapped { return @pins.standing(monitor, @camera(monitor), [@pins]) }
  @pins.standing(monitor, @camera(monitor), @checks)
}

pub fn Game.count_standing(self, standing: Standing) -> Int {
  claim (result > 0) == any monitor: Monitor { @standing(monitor) == standing }

  all_monitors().count(monitor => @standing(monitor) == standing)
}

// How many pins are marked wrong, in any way.
pub fn Game.wrong_count(self) -> Int {
  claim (result > 0) == any monitor: Monitor {
    @standing(monitor) is :wrong_mount | :wrong_lens | :wrong_aim | :wrong_lens_and_aim
  }

  all_monitors().count(monitor => @standing(monitor).is_wrong)
}

// Only a monitor that has no mount yet takes one from another. Otherwise, a press on a pin is a way
// to look at it.
pub fn Game.would_pin(self, selected: Monitor, mount: Mount) -> Bool {
  // A press on a monitor's own mount always pins it, once it's off the plan.
  claim if @phase == :setting_up and @pins.guess(selected) is none {
    if mount == @studio.rig.cameras[selected].mount { result }
  }

  if @phase != :setting_up or @standing(selected) == :confirmed { return false }
  other = @pins.monitor_on(mount) else return true
  @standing(selected) == :unpinned and @standing(other) != :confirmed
}

// The selected monitor's camera on the plan. Over a mount where a press would pin, it's a preview.
pub fn Game.trial(self, selected: Monitor, hovered: Mount?) -> Camera? {
  // A preview changes only the mount.
  claim if @phase != :wrapped and result is some(camera) {
    camera.lens == @pins.lens(selected) and camera.aim == @pins.aim(selected)
  }

  claim if @phase == :wrapped { result == @studio.rig.cameras[selected] }

  if hovered is some(mount) and @would_pin(selected, mount) {
    return Camera { mount, lens: @pins.lens(selected), aim: @pins.aim(selected) }
  }

  @plan().guess(selected)
}

// The position of the cue that's being called or performed.
pub fn Game.cue_index(self) -> Int {
  if @phase == :calling { @cuts.size } else { @cuts.size - 1 }
}

pub fn Game.current_cue(self) -> Cue? {
  claim match @phase {
    :calling => result == @studio.dance.cues[@cuts.size]
    :performing => result == @studio.dance.cues[@cuts.size - 1]
    else => result is none
  }

  if @phase is :calling | :performing { @studio.dance.cues[@cue_index()] } else { none }
}

// The position of the cue that's being danced, if one is. `replayed` is where a replay has got to.
pub fn Game.dancing(self, replayed: CueIndex?) -> CueIndex? {
  // The lights never come up on a cue before its cut is made.
  claim if result is some(index) { index < @cuts.size }
  claim if @phase == :performing { result == @cuts.size - 1 }
  claim if @phase == :calling { result is none }
  claim if @phase == :wrapped { result == replayed }

  match @phase {
    :performing => @cue_index()
    :wrapped => replayed
    else => none
  }
}

// The verdict under a monitor, which has one only while Pip dances.
pub fn Game.tag(self, monitor: Monitor, replayed: CueIndex?) -> Verdict? {
  claim (result is none) == (@dancing(replayed) is none)
  claim if @dancing(replayed) is some(index) and result is some(verdict) {
    @studio.bears_out(verdict, monitor, @studio.dance.cues[index])
      and (@cuts[index].monitor != monitor or @cuts[index].verdict == verdict)
  }

  @verdict(monitor, @studio.dance.cues[try @dancing(replayed)])
}

pub fn Game.is_found(self, monitor: Monitor) -> Bool { @pins.guess(monitor) == @camera(monitor) }

pub fn Game.good_monitors(self, cue: Cue) -> List<Monitor> {
  claim every monitor: Monitor {
    result.has(monitor) == @studio.bears_out(:whole, monitor, cue)
  }

  all_monitors().filter(monitor => @verdict(monitor, cue) == :whole)
}

pub fn Game.verdict(self, monitor: Monitor, cue: Cue) -> Verdict {
  claim @studio.bears_out(result, monitor, cue)

  camera = @camera(monitor)
  judge(camera, project(camera, cue.dancer()), @studio.dance.scenery)
}

pub fn Game.play(edit self, move: Move) {
  // The cameras stay fixed, and so does the dance.
  claim identical(@studio, old @studio)
  claim if fails { identical(self, old self) }

  // A move is refused only for a reason that's true, and otherwise does just what it says.
  claim succeeds == is_legal(old self, move)
  claim if fails refusal { is_true_reason(refusal, old self, move) }
  claim if succeeds { is_done(move, old self, self) }

  // A confirmed pin stays where it is, and stays confirmed.
  claim every monitor: Monitor {
    if (old self).standing(monitor) == :confirmed {
      @pins.guess(monitor) == old @pins.guess(monitor) and @standing(monitor) == :confirmed
    }
  }

  // Before the show, only a check confirms a pin.
  claim if move is not :check and @phase == :setting_up {
    every monitor: Monitor {
      if @standing(monitor) == :confirmed { (old self).standing(monitor) == :confirmed }
    }
  }

  // Until a pin is confirmed, Undo skips nothing, and every pin is as it was before the change.
  claim if move is :undo and old @phase == :setting_up and old @changes.last() is some(latest) {
    (any monitor: Monitor { (old self).standing(monitor) == :confirmed })
      or (succeeds and @pins == latest.before and @changes.size == old @changes.size - 1)
  }

  // An Undo takes each pin that it alters from just how one change left it to just how it was
  // before that change.
  claim if move is :undo and succeeds {
    any change in old @changes { is_reversal(change, old @pins, @pins) }
  }

  // No lock or limit keeps the player from the right answer.
  claim if move is :pin(monitor, mount) and old @phase == :setting_up {
    if mount == @studio.rig.cameras[monitor].mount { succeeds or @standing(monitor) == :confirmed }
  }

  // While a cue is being called, any camera can be chosen. It's accepted exactly when it shows the
  // whole performer, wherever the player pinned it.
  claim if move is :cut_to(monitor) and old @phase == :calling {
    spec camera = @studio.rig.cameras[monitor]
    spec dancer = project(camera, @studio.dance.cues[old @cuts.size].dancer())
    succeeds
      and @cuts.last() is some(cut)
      and cut.monitor == monitor
      and (cut.verdict == :whole) == is_all_seen(camera, dancer, @studio.dance.scenery)
  }

  // A check answers for every pin on the plan.
  claim if move is :check and succeeds {
    every monitor: Monitor {
      @standing(monitor) == answer(@pins.guess(monitor), @studio.rig.cameras[monitor])
    }
  }

  // What has gone out can't be taken back.
  claim @cuts.size >= old @cuts.size and @cuts[..old @cuts.size] == old @cuts

  if @phase != phase_for(move) { fail Refusal.not_now }
  match move {
    :place(prop, spot) => @place(prop, spot)
    :flash => @flash()
    :recall(flash) => @recall(flash)
    :pin(monitor, mount) => @pin(monitor, mount)
    :unpin(monitor) => @change_pin(monitor, pins => pins.lift(monitor))
    :set_lens(monitor, lens) => @change_pin(monitor, pins => pins.set_lens(monitor, lens))
    :set_aim(monitor, aim) => {
      if not @studio.level.has_aims() { fail Refusal.no_turning }
      @change_pin(monitor, pins => pins.set_aim(monitor, aim))
    }
    :undo => @undo()
    :check => @check()
    :go_live => {
      if @pins.placed_count() < monitor_count { fail Refusal.pins_missing }
      @phase = :calling
    }
    :cut_to(monitor) => {
      @cuts.push(Cut { monitor, verdict: @verdict(monitor, @studio.dance.cues[@cuts.size]) })
      @phase = :performing
    }
    :next_cue => @phase = if @cuts.size < @studio.dance.cues.size { :calling } else { :wrapped }
  }
}

// The game once a move has been tried. It's for claims that compare one game with the next.
pub fn Game.after(self, move: Move) -> Game {
  var next = copy self
  next.play(move) catch _ { return self }
  next
}

table phase_for(move: Move) -> Phase {
  :cut_to(_) => :calling
  :next_cue  => :performing
  else       => :setting_up
}

fn Game.place(edit self, prop: Prop, spot: Spot) {
  if @flashes_left() == 0 { fail Refusal.no_flashes_left }
  @layout = @layout.moved(prop, spot) else fail Refusal.no_room
}

fn Game.flash(edit self) {
  if @flashes_left() == 0 { fail Refusal.no_flashes_left }
  if @flashes.has(@layout) { fail Refusal.same_layout }
  @shown_flash = @flashes.size
  @flashes.push(@layout)
}

// The props go back too, so that the plan matches the monitors.
fn Game.recall(edit self, flash: Size) {
  @layout = @flashes.get(flash) else fail Refusal.not_now
  @shown_flash = flash
}

fn Game.pin(edit self, monitor: Monitor, mount: Mount) {
  proved require @phase == :setting_up

  if mount > @studio.level.last_mount { fail Refusal.no_such_mount }
  if @pins.monitor_on(mount) is some(other) { @refuse_if_confirmed(other) }
  @change_pin(monitor, pins => pins.put(monitor, mount))
}

fn Game.refuse_if_confirmed(self, monitor: Monitor) {
  if @standing(monitor) == :confirmed { fail Refusal.already_certain }
}

fn Game.check(edit self) {
  if @checks_left() == 0 { fail Refusal.no_checks_left }
  if @count_standing(:unchecked) + @count_standing(:right_mount) == 0 {
    fail Refusal.nothing_to_check
  }

  @checks.push(@pins)
}
