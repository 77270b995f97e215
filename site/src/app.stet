import widgets/dialog
import widgets/toasts
import ./cue_desk { CueDesk }
import ./floor_plan { FloorPlan }
import ./pin_desk { PinDesk }
import ./session
import ./toolbar { Toolbar }
import ./wall { Wall }

view Page() {
  <div class="app dark">
    <header><h1>"Where Are the Cameras"</h1></header>
    <main>
      <div class="gallery">
        <Wall/>
        if session.game.phase == :setting_up { <PinDesk/> } else { <CueDesk/> }
      </div>
      <div class="floor">
        <FloorPlan/>
        <Toolbar/>
      </div>
    </main>
    <dialog.ConfirmDialog/>
    <toasts.ToastList/>
  </div>
}
