import icons { Icon }
import ./help
import ./new_show
import ./session
import ./sound

pub view Masthead() {
  <header>
    <h1><Icon name={icons.video}/>"Where Are the Cameras"</h1>
    <p id="billing">"{session.level.title} · Studio {session.number}"</p>
    <span class="lamp" class.lit={session.game.phase is :calling | :performing} aria-hidden="true">
      "On air"
    </span>
    <nav aria-label="Game">
      <button class="ghost" aria-label="How to play" on.click={help.open()}>
        <Icon name={icons.circle_help}/>
        <span class="wide-only">"How to play"</span>
      </button>
      <button class="ghost" aria-label="New show" on.click={new_show.open()}>
        <Icon name={icons.clapperboard}/>
        <span class="wide-only">"New show"</span>
      </button>
      <button
        class="ghost icon"
        aria-label="Sound"
        aria-pressed={sound.is_on}
        on.click={sound.toggle()}
      >
        <Icon name={if sound.is_on { icons.volume_2 } else { icons.volume_x }}/>
      </button>
    </nav>
  </header>
}
