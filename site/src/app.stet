import widgets/toasts
import ./session
import ./wall { Wall }

view Page() {
  <main>
    <h1>"Where Are the Cameras"</h1>
    <Wall/>
    <button class="primary" on.click={session.play(:flash)}>"Flash the lights"</button>
    <toasts.ToastList/>
  </main>
}
