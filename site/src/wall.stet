import ./broadcast
import ./focus
import ./rules/picture { Verdict }
import ./rules/rig { Monitor, letter, monitor_count }
import ./screen { Screen }
import ./session
import ./tone { ToneIcon, tone }
import ./wording { spoken_outcome, spoken_standing }

pub view Wall() {
  <section class="wall" aria-label="Monitors">
    for monitor in 0..monitor_count { <WallMonitor monitor={monitor}/> }
    if not session.game.flashes.is_empty() {
      <div class="flare" key={session.game.flashes.size}></div>
    }
  </section>
}

view WallMonitor(monitor: Monitor) {
  live standing = session.game.standing(monitor)
  live guess = session.game.pins.guess(monitor)
  live spoken = if session.game.phase == :wrapped {
    spoken_outcome(monitor)
  } else {
    spoken_standing(monitor)
  }

  live feed = broadcast.feed(session.game.camera(monitor))

  <button
    class="plain monitor"
    class.with-aim={session.level.has_aims()}
    class.on-air={monitor == broadcast.on_air}
    aria-label="Monitor {letter(monitor)}"
    aria-description="{@spoken} {@feed.description()}."
    aria-pressed={monitor == focus.selected}
    on.click={focus.select(monitor)}
  >
    <Screen feed={@feed} width={480}/>
    <span class="strip">
      <b class="letter">{letter(monitor)}</b>
      if session.game.tag(monitor, broadcast.replayed) is some(verdict) {
        <VerdictTag verdict={verdict}/>
      } else if @guess is some(guess) {
        <span class="tag tone-{tone(@standing).name}">
          <ToneIcon of={tone(@standing)}/>
          <span class="place">"{guess.mount} {guess.lens.label}"</span>
          if session.level.has_aims() { <span class="aim">" {guess.aim.label}"</span> }
        </span>
      }
    </span>
  </button>
}

view VerdictTag(verdict: Verdict) {
  <span class="tag" class.tone-good={verdict == :whole} class.tone-blank={verdict != :whole}>
    match verdict {
      :whole => { <ToneIcon of={:good}/>"Clean" }
      :out_of_frame => "No Pip"
      :cut_off => "Cut off"
      :blocked => "Blocked"
    }
  </span>
}
