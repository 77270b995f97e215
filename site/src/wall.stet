import ./focus
import ./rules/rig { Monitor, letter, monitor_count }
import ./screen { Screen }
import ./session
import ./tone { ToneIcon, tone, words }

pub view Wall() {
  <section class="wall" aria-label="Monitors">
    for monitor in 0..monitor_count { <WallMonitor monitor={monitor}/> }
    if not session.game.flashes.is_empty() {
      <div class="flare" key={session.game.flashes.size}></div>
    }
  </section>
}

view WallMonitor(monitor: Monitor) {
  live standing = session.game.standing(monitor)
  live feed = session.feed(session.game.camera(monitor))

  <button
    class="plain monitor"
    aria-label="Monitor {letter(monitor)}"
    aria-description="{words(@standing)}. {@feed.description()}."
    aria-pressed={monitor == focus.selected}
    on.click={focus.select(monitor)}
  >
    <Screen feed={@feed} width={480}/>
    <span class="strip">
      <b class="letter">{letter(monitor)}</b>
      if session.game.pins.guess(monitor) is some(guess) {
        <span class="tag tone-{tone(@standing).name}">
          <ToneIcon of={tone(@standing)}/>
          "{guess.mount} {guess.lens.label}"
        </span>
      }
    </span>
  </button>
}
