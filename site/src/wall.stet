import ./rules/rig { letter, monitor_count }
import ./screen { Screen }
import ./session

pub view Wall() {
  <section class="wall" aria-label="Monitors">
    for monitor in 0..monitor_count {
      <div class="monitor">
        <Screen feed={session.feed(session.game.camera(monitor))} width={480}/>
        <b>{letter(monitor)}</b>
      </div>
    }
  </section>
}
