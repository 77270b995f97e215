// The monitor that the player is working on, and what a press on the plan does with it.
import ./pace
import ./rules/camera { Aim, Camera, Lens, Mount }
import ./rules/rig { Monitor, monitor_count }
import ./session

pub var selected: Monitor = 0
var hovered: Mount? = none

// The camera whose cone is on the plan.
pub live trial: Camera? = session.game.trial(@selected, @hovered)

pub fn select(monitor: Monitor) {
  @selected = monitor
  pace.note_selection()
}

// This is for a new show, which may have fewer mounts than the last.
pub fn reset() {
  @selected = 0
  @hovered = none
}

pub fn hover(mount: Mount?) { @hovered = mount }

pub fn press_mount(mount: Mount) {
  match session.game.plan().monitor_on(mount) {
    some(monitor) if not session.game.would_pin(@selected, mount) => select(monitor)
    else => session.play(:pin(@selected, mount))
  }
}

pub fn set_lens(lens: Lens) { session.play(:set_lens(@selected, lens)) }
pub fn set_aim(aim: Aim) { session.play(:set_aim(@selected, aim)) }

// Goes to the next monitor that needs work, or if none does, to the one beside this.
pub fn select_next() {
  following = List.filled_by(monitor_count - 1, i => (@selected + i + 1) % monitor_count)
  select(following.first_where(monitor => needs_work(monitor)) else following[0])
}

fn needs_work(monitor: Monitor) -> Bool {
  standing = session.game.standing(monitor)
  standing == :unpinned or standing.is_wrong
}
