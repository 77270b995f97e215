import widgets/dialog
import widgets/toasts
import ./cue_desk { CueDesk }
import ./director { Director }
import ./floor_plan { FloorPlan }
import ./pin_desk { PinDesk }
import ./session
import ./toolbar { Toolbar }
import ./wall { Wall }
import ./wrap_desk { WrapDesk }

view Page() {
  <div class="app dark">
    <header><h1>"Where Are the Cameras"</h1></header>
    <main>
      <Director/>
      <div class="gallery">
        <Wall/>
        match session.game.phase {
          :setting_up => <PinDesk/>
          :calling | :performing => <CueDesk/>
          :wrapped => <WrapDesk/>
        }
      </div>
      <div class="floor">
        <FloorPlan/>
        <Toolbar/>
      </div>
    </main>
    <dialog.ConfirmDialog/>
    <toasts.ToastList/>
  </div>
}
