// How a pin's standing is shown, on its monitor, on its mount and at the desk.
import icons { Icon }
import ./rules/pins { Standing }

// Each is a class in style.css.
pub type Tone = blank | neutral | good | close | bad

pub table tone(standing: Standing) -> Tone {
  :unpinned                  => :blank
  :unchecked or :right_mount => :neutral
  :confirmed                 => :good
  :wrong_lens                => :close
  :wrong_mount               => :bad
}

pub table words(standing: Standing) -> Str {
  :unpinned    => "Not pinned yet"
  :unchecked   => "Not checked"
  :right_mount => "Right mount, lens not checked"
  :confirmed   => "Confirmed"
  :wrong_lens  => "Right mount, wrong lens"
  :wrong_mount => "Wrong mount"
}

// So that color is never the only sign.
pub view ToneIcon(of: Tone) {
  match of {
    :good => <Icon name={icons.check}/>
    :close => <Icon name={icons.zoom_in}/>
    :bad => <Icon name={icons.x}/>
    :blank | :neutral => {}
  }
}
