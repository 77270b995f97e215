import widgets/toasts
import ./desk { Desk }
import ./floor_plan { FloorPlan }
import ./toolbar { Toolbar }
import ./wall { Wall }

view Page() {
  <div class="app dark">
    <header><h1>"Where Are the Cameras"</h1></header>
    <main>
      <div class="gallery"><Wall/><Desk/></div>
      <div class="floor">
        <FloorPlan/>
        <Toolbar/>
      </div>
    </main>
    <toasts.ToastList/>
  </div>
}
