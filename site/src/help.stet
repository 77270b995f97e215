// How to play, with pictures from the game's own cameras.
import widgets/dialog
import widgets/shortcuts
import ./drawing/shot { Shot }
import ./keys
import ./rules/camera { Camera, Lens, Mount }
import ./rules/stage { Figure, Spot }
import ./viewer { Viewer }

var is_open = false

pub fn open() { @is_open = true }

const example: List<Figure> = [
  Figure { kind: :mascot, spot: Spot { x: 0, y: 0 } },
  Figure { kind: :red_pole, spot: Spot { x: -70, y: 160 } },
  Figure { kind: :blue_pole, spot: Spot { x: 110, y: -200 } },
]

pub view Help() {
  if @is_open {
    <dialog.Dialog class="help" aria-label="How to play" on.close={@is_open = false}>
      <header>
        <h2>"How to play"</h2>
        <button on.click={@is_open = false}>"Close"</button>
      </header>
      <Steps/>
      <Clues/>
      <h3>"Keys"</h3>
      <p>
        "A to L select a monitor. Tab reaches the mounts and the props, and the arrows move a prop."
      </p>
      <shortcuts.Sheet commands={keys.listed}/>
    </dialog.Dialog>
  }
}

view Steps() {
  <ol>
    <li>
      <b>"Flash. "</b>
      "Drag Pip and the two poles round the stage, and flash the lights to get one frame from "
      "every camera. You only have a few flashes."
    </li>
    <li>
      <b>"Pin. "</b>
      "Each camera has a mount to itself, and points at the middle of the stage. Four are wide, "
      "four medium and four tight. Select a monitor, press its mount, and choose its lens."
    </li>
    <li>
      <b>"Cut. "</b>
      "Go live, and the plan shows where Pip will dance each cue. Cut to any camera that has all "
      "of Pip in frame, with no scenery in front. That includes the feet, and both wings when they're "
      "spread for the spin."
    </li>
  </ol>
}

view Clues() {
  <h3>"Which side?"</h3>
  <p>"Pip always faces mount 6. The order and the overlaps change as you walk round."</p>
  <div class="examples">
    <Example mount={6} lens={:wide}/>
    <Example mount={3} lens={:wide}/>
    <Example mount={11} lens={:wide}/>
  </div>
  <h3>"Near, or zoomed in?"</h3>
  <p>
    "Mount 18 is behind mount 6. With the next lens up, Pip is the same size from there, but the "
    "floor looks flatter and the two poles are more alike."
  </p>
  <div class="examples">
    for lens in Lens.all { <Example mount={6} lens={lens}/> }
    for lens in Lens.all { <Example mount={18} lens={lens}/> }
  </div>
}

view Example(mount: Mount, lens: Lens) {
  <Viewer
    caption="Mount {mount}, {lens.name}"
    feed={:shot(Shot { camera: Camera { mount, lens }, figures: example })}
  />
}
