import site
import widgets/dialog
import widgets/toasts
import ./cue_desk { CueDesk }
import ./director { Director }
import ./floor_plan { FloorPlan }
import ./masthead { Masthead }
import ./new_show { NewShow }
import ./pin_desk { PinDesk }
import ./session
import ./toolbar { Toolbar }
import ./wall { Wall }
import ./wrap_desk { WrapDesk }

// The site works from any folder.
const config = site.Config { base: "./" }

view Page() {
  <div class="app dark">
    <Masthead/>
    <main>
      <Director/>
      <div class="gallery">
        <Wall/>
        match session.game.phase {
          :setting_up => <PinDesk/>
          :calling | :performing => <CueDesk/>
          :wrapped => <WrapDesk/>
        }
      </div>
      <div class="floor">
        <FloorPlan/>
        <Toolbar/>
      </div>
    </main>
    <NewShow/>
    <dialog.ConfirmDialog/>
    <toasts.ToastList/>
  </div>
}
