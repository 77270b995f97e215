// The keyboard's shortcuts.
import widgets/shortcuts { Command }
import ./focus
import ./help
import ./pace
import ./rules/camera { Aim, Lens }
import ./rules/rig { Monitor, all_monitors, letter }
import ./session
import ./show
import ./undo

pub type Shortcut =
  | select(Monitor)
  | lens(Lens)
  | aim(Aim)
  | next
  | unpin
  | undo
  | flash
  | check
  | advance
  | help

const lens_commands: List<Command<Shortcut>> = [
  Command { id: :lens(:wide), label: "Wide lens", keys: "1" },
  Command { id: :lens(:medium), label: "Medium lens", keys: "2" },
  Command { id: :lens(:tight), label: "Tight lens", keys: "3" },
]

const aim_commands: List<Command<Shortcut>> = [
  Command { id: :aim(:left), label: "Aim left", keys: "4" },
  Command { id: :aim(:middle), label: "Aim at the middle", keys: "5" },
  Command { id: :aim(:right), label: "Aim right", keys: "6" },
]

const setup_commands: List<Command<Shortcut>> = [
  Command { id: :next, label: "Next monitor", keys: "n" },
  Command { id: :unpin, label: "Unpin", keys: "u" },
  Command { id: :undo, label: "Undo", keys: "z" },
  Command { id: :flash, label: "Flash the lights", keys: "shift+f" },
  Command { id: :check, label: "Check the pins", keys: "shift+c" },
]

const general_commands: List<Command<Shortcut>> = [
  Command { id: :advance, label: "Go live, cut, or call the next cue", keys: "t" },
  Command { id: :help, label: "How to play", keys: "?" },
]

// The monitors' letters would make the list too long, so the help explains those in a sentence.
pub live listed = lens_commands
  + (if session.level.has_aims() { aim_commands } else { [] })
  + setup_commands
  + general_commands

live commands = monitor_commands()
  + if session.game.phase == :setting_up { @listed } else { general_commands }

fn monitor_commands() -> List<Command<Shortcut>> {
  all_monitors().filter_map(monitor => Command {
    id: Shortcut.select(monitor),
    label: "Monitor {letter(monitor)}",
    keys: try shortcuts.Keys.of(letter(monitor).lower_ascii()),
  })
}

var listener = shortcuts.Listener()

// A shortcut that's held down counts once.
pub fn press(event: KeyEvent) {
  if event.repeat { return }
  shortcut = @listener.press(event, @commands) else return
  match shortcut {
    :select(monitor) => focus.select(monitor)
    :lens(lens) => focus.set_lens(lens)
    :aim(aim) => focus.set_aim(aim)
    :next => focus.select_next()
    :unpin => session.play(:unpin(focus.selected))
    :undo => undo.take_back()
    :flash => session.play(:flash)
    :check => session.play(:check)
    :advance => if not pace.ignores_key(event) { show.advance() }
    :help => help.open()
  }
}
