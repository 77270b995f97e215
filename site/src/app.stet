import site
import widgets/dialog
import widgets/toasts
import ./cue_desk { CueDesk }
import ./director { Director }
import ./floor_plan { FloorPlan }
import ./help { Help }
import ./keys
import ./masthead { Masthead }
import ./new_show { NewShow }
import ./pin_desk { PinDesk }
import ./session
import ./toolbar { Toolbar }
import ./wall { Wall }
import ./welcome_desk { WelcomeDesk }
import ./wrap_desk { WrapDesk }

// Nothing calls this. It's imported so that proving this file alone proves the secret too.
import ./secret

// The site works from any folder.
const config = site.Config { base: "./" }

view Page() {
  live is_untouched = session.game.flashes.is_empty() and session.game.pins.placed_count() == 0

  <div class="app dark" on.keydown={keys.press(event)}>
    <Masthead/>
    <main>
      <Director/>
      <div class="gallery">
        <Wall/>
        match session.game.phase {
          :setting_up if @is_untouched => <WelcomeDesk/>
          :setting_up => <PinDesk/>
          :calling | :performing => <CueDesk/>
          :wrapped => <WrapDesk/>
        }
      </div>
      <div class="floor">
        <FloorPlan/>
        <Toolbar/>
      </div>
    </main>
    <Help/>
    <NewShow/>
    <dialog.ConfirmDialog/>
    <toasts.ToastList/>
  </div>
}
