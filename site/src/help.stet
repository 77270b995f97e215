// How to play, with pictures from the game's own cameras.
import widgets/dialog
import widgets/shortcuts
import ./drawing/chart { Chart, paint_detail }
import ./drawing/shot { Shot }
import ./keys
import ./painting { Painting }
import ./rules/camera { Aim, Camera, Lens, Mount }
import ./rules/stage { Figure, Spot }
import ./session
import ./viewer { Viewer }

var is_open = false

pub fn open() { @is_open = true }

const example: List<Figure> = [
  Figure { kind: :mascot, spot: Spot { x: 0, y: 0 } },
  Figure { kind: :red_pole, spot: Spot { x: -70, y: 160 } },
  Figure { kind: :blue_pole, spot: Spot { x: 110, y: -200 } },
]

pub view Help() {
  if @is_open {
    <dialog.Dialog class="help" aria-label="How to play" on.close={@is_open = false}>
      <header>
        <h2>"How to play"</h2>
        <button on.click={@is_open = false}>"Close"</button>
      </header>
      <Steps/>
      if session.level.has_aims() { <Aims/> }
      <Clues/>
      <Bars/>
      <h3>"Keys"</h3>
      <p>
        "A to L select a monitor. Tab reaches the mounts and the props, and the arrows move a prop."
      </p>
      <shortcuts.Sheet commands={keys.listed}/>
    </dialog.Dialog>
  }
}

view Steps() {
  <ol>
    <li>
      <b>"Flash. "</b>
      "Drag Pip and the two poles round the stage, and flash the lights to get one frame from "
      "every camera. You only have a few flashes."
    </li>
    <li>
      <b>"Pin. "</b>
      if session.level.has_aims() {
        "Each camera has a mount to itself. Four are wide, four medium and four tight. Four aim left, "
        "four at the middle and four right. Select a monitor, press its mount, and choose its lens "
        "and its aim."
      } else {
        "Each camera has a mount to itself, and points at the middle of the stage. Four are wide, "
        "four medium and four tight. Select a monitor, press its mount, and choose its lens."
      }
      " After a slip, Undo takes back your changes to the pins, one at a time. It's free, and leaves "
      "confirmed pins alone."
    </li>
    <li>
      <b>"Cut. "</b>
      "Go live, and the plan shows where Pip will dance each cue. Cut to any camera that has all "
      "of Pip in frame, with no scenery in front. That includes the feet, and both wings when they're "
      "spread for the spin. On the plan, look for a camera that lights the whole of Pip's bar yellow."
    </li>
  </ol>
}

view Aims() {
  <h3>"Which way does it point?"</h3>
  <p>
    "Left and Right are turned 30 degrees from the middle of the stage, as seen from behind the "
    "camera. So if a camera aims left, the stage slides to the right of its picture. If a monitor "
    "shows only floor, move the props toward the stage's edge and flash again."
  </p>
  <div class="examples aims">
    for aim in Aim.all {
      camera = Camera { mount: 6, lens: :wide, aim }
      <Viewer caption="Mount 6, wide, {aim.name}" feed={:shot(Shot { camera, figures: example })}/>
    }
  </div>
}

view Clues() {
  <h3>"Which side?"</h3>
  <p>"Pip always faces mount 6. The order and the overlaps change as you walk round."</p>
  <div class="examples">
    <Example mount={6} lens={:wide}/>
    <Example mount={3} lens={:wide}/>
    <Example mount={11} lens={:wide}/>
  </div>
  <h3>"Near, or zoomed in?"</h3>
  <p>
    "Mount 18 is behind mount 6. With the next lens up, Pip is the same size from there, but the "
    "floor looks flatter and the two poles are more alike."
  </p>
  <div class="examples">
    for lens in Lens.all { <Example mount={6} lens={lens}/> }
    for lens in Lens.all { <Example mount={18} lens={lens}/> }
  </div>
}

view Example(mount: Mount, lens: Lens) {
  <Viewer
    caption="Mount {mount}, {lens.name}"
    feed={:shot(Shot { camera: Camera { mount, lens }, figures: example })}
  />
}

view Bars() {
  <h3>"Who has the shot?"</h3>
  <p>
    "At a cue, the bar on the plan is Pip's wingspan, and the corner has a close-up. Select a camera, "
    if session.level.has_aims() {
      "and the bar turns square to its pin's aim. "
    } else {
      "and the bar turns to face it. "
    }
    "If the whole bar is yellow, the shot is clean. Any black in it is "
    "a miss. Each of these pictures has the camera off its bottom edge."
  </p>
  <div class="bars">
    <Bar caption="All yellow: a clean shot" mark={Spot { x: 0, y: 70 }}/>
    <Bar caption="A wing is outside the frame" mark={Spot { x: 165, y: 70 }}/>
    <Bar caption="Too near to show the feet" mark={Spot { x: 0, y: 220 }}/>
    <Bar
      caption="Scenery is in front"
      mark={Spot { x: 0, y: 0 }}
      scenery={[Figure { kind: :column, spot: Spot { x: 60, y: 125 } }]}
    />
  </div>
  <p>
    "The plan is drawn from your pins, so a wrong pin will mislead you. Except in the matinee, "
    "scenery casts no shadow on the floor or the bar until you've cut, so see for yourself "
    "that none stands between the camera and the bar."
  </p>
}

view Bar(caption: Str, mark: Spot, scenery: List<Figure> = []) {
  live chart = Chart {
    level: :matinee,
    scene: :cue(scenery, Figure { kind: :dancer, spot: mark }),
    cameras: [],
    cone: Camera { mount: 6, lens: :medium },
    blockers: scenery,
  }

  <figure>
    <Painting
      subject={@chart}
      width="480"
      height="480"
      aria-label="Pip's bar on the plan"
      on.paint={paint_detail(value, @chart, mark)}
    />
    <figcaption>{caption}</figcaption>
  </figure>
}
