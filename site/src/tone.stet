// The color and the icon for a pin's standing, on its monitor, on its mount and at the desk.
import icons { Icon }
import ./rules/pins { Standing }

// Each is a class in style.css.
pub type Tone = blank | neutral | good | close | askew | bad

pub table tone(standing: Standing) -> Tone {
  :unpinned                         => :blank
  :unchecked or :right_mount        => :neutral
  :confirmed                        => :good
  :wrong_lens                       => :close
  :wrong_aim or :wrong_lens_and_aim => :askew
  :wrong_mount                      => :bad
}

// So that color is never the only sign.
pub view ToneIcon(of: Tone) {
  match of {
    :good => <Icon name={icons.check}/>
    :close => <Icon name={icons.zoom_in}/>
    :askew => <Icon name={icons.compass}/>
    :bad => <Icon name={icons.x}/>
    :blank | :neutral => {}
  }
}
