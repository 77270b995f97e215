// How a pin's standing is shown, on its monitor, on its mount and at the desk.
import icons { Icon }
import ./rules/level { Level }
import ./rules/pins { Standing }

// Each is a class in style.css.
pub type Tone = blank | neutral | good | close | askew | bad

pub table tone(standing: Standing) -> Tone {
  :unpinned                         => :blank
  :unchecked or :right_mount        => :neutral
  :confirmed                        => :good
  :wrong_lens                       => :close
  :wrong_aim or :wrong_lens_and_aim => :askew
  :wrong_mount                      => :bad
}

pub table words(standing: Standing, level: Level) -> Str {
  :unpinned           | _     => "Not pinned yet"
  :unchecked          | _     => "Not checked"
  :right_mount        | :tour => "Right mount, setting not checked"
  :right_mount        | _     => "Right mount, lens not checked"
  :confirmed          | _     => "Confirmed"
  :wrong_lens         | _     => "Right mount, wrong lens"
  :wrong_aim          | _     => "Right mount, wrong aim"
  :wrong_lens_and_aim | _     => "Right mount, wrong lens and aim"
  :wrong_mount        | _     => "Wrong mount"
}

// So that color is never the only sign.
pub view ToneIcon(of: Tone) {
  match of {
    :good => <Icon name={icons.check}/>
    :close => <Icon name={icons.zoom_in}/>
    :askew => <Icon name={icons.compass}/>
    :bad => <Icon name={icons.x}/>
    :blank | :neutral => {}
  }
}
