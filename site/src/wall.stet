import ./rules/rig { letter, monitor_count }
import ./screen { Screen }
import ./session

pub view Wall() {
  <section class="wall" aria-label="Monitors">
    for monitor in 0..monitor_count {
      <div class="monitor">
        <Screen feed={session.feed(session.game.camera(monitor))} width={480}/>
        <b class="letter">{letter(monitor)}</b>
      </div>
    }
    if not session.game.flashes.is_empty() {
      <div class="flare" key={session.game.flashes.size}></div>
    }
  </section>
}
