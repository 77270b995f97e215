// The plan: a canvas, with a button laid over each thing that can be moved or chosen.
import page
import ./broadcast
import ./drawing/chart { paint_chart, span }
import ./drawing/charting { cue_chart, setup_chart }
import ./focus
import ./painting { Painting }
import ./rules/camera { Mount, position }
import ./rules/layout { Layout, Prop }
import ./rules/rig { letter }
import ./session
import ./tone { tone }
import ./wording { spoken_standing, spoken_truth }

// How far an arrow key moves a prop, in centimeters.
const nudge = 20.0

// A prop that's being dragged. The game hears of it only when it's dropped. `grip` is how far the
// pointer is from the prop's middle.
data Drag { prop: Prop, pointer: Int, grip: (F64, F64), layout: Layout }

var drag: Drag? = none

live layout = @drag?.layout else session.game.layout

// The replay follows the camera that was on air.
live watched =
  (if session.game.phase == :wrapped { broadcast.on_air } else { none }) else focus.selected

live plan_span = F64(span(session.level))

live drawing = match broadcast.cue {
  some(cue) => cue_chart(session.game, cue, @watched)
  none => setup_chart(session.game, @layout, focus.trial)
}

// A drag ends if the game moves on under it, as when a key flashes the lights.
task forget_drag {
  restart on session.game

  @drag = none
}

// Where the pointer is on the plan, in centimeters.
fn pointed_at(event: PointerEvent) -> (F64, F64)? {
  box = try page.rect("#plan")
  x = (event.client_x - box.x) / box.width - 0.5
  y = (event.client_y - box.y) / box.height - 0.5
  (x * @plan_span, y * @plan_span)
}

// Handles are larger than their props and may overlap, so it doesn't matter which one was pressed.
fn pick_up(event: PointerEvent) {
  if event.button != 0 or @drag is not none { return }
  (x, y) = pointed_at(event) else return
  prop = @layout.nearest_prop(x, y)
  spot = @layout.spot(prop)
  @drag = Drag {
    prop,
    pointer: event.id,
    grip: (x - F64(spot.x), y - F64(spot.y)),
    layout: @layout,
  }
}

// A prop that's dragged into another waits at the last place where it fitted.
fn carry(event: PointerEvent) {
  held = @drag else return
  if event.id != held.pointer { return }
  (x, y) = pointed_at(event) else return
  spot = held.prop.nearest_spot(x - held.grip.0, y - held.grip.1)
  if held.layout.moved(held.prop, spot) is some(moved) { @drag = Drag { ..held, layout: moved } }
}

fn put_down(event: PointerEvent) {
  held = @drag else return
  if event.id != held.pointer { return }
  @drag = none
  Window.focus("handle-{held.prop.name}")
  spot = held.layout.spot(held.prop)
  if spot != session.game.layout.spot(held.prop) { session.play(:place(held.prop, spot)) }
}

fn press_key(prop: Prop, event: KeyEvent) {
  (right, down) = match event.key {
    "ArrowLeft" => (-nudge, 0.0)
    "ArrowRight" => (nudge, 0.0)
    "ArrowUp" => (0.0, -nudge)
    "ArrowDown" => (0.0, nudge)
    else => return
  }

  event.prevent_default()
  spot = session.game.layout.spot(prop)
  target = prop.nearest_spot(F64(spot.x) + right, F64(spot.y) + down)
  if session.game.layout.moved(prop, target) is not none { session.play(:place(prop, target)) }
}

// How far across or down the plan a coordinate is.
fn percent(centimeters: Int) -> F64 { 50.0 + F64(centimeters) * 100.0 / @plan_span }

pub view FloorPlan() {
  <div id="plan">
    <Painting
      subject={@drawing}
      width="1400"
      height="1400"
      aria-label="Floor plan"
      on.paint={paint_chart(value, @drawing)}
    />
    for mount in session.level.mounts() { <MountButton mount={mount}/> }
    if session.game.phase == :setting_up and session.game.flashes_left() > 0 {
      for prop in Prop.all { <Handle prop={prop}/> }
    }
  </div>
}

view MountButton(mount: Mount) {
  live monitor = session.game.plan().monitor_on(mount)
  live pin = if @monitor is some(monitor) { session.game.plan().guess(monitor) } else { none }
  live standing = @monitor.map(it => session.game.standing(it)) else :unpinned

  // After the show a letter marks where the camera really was, and not the player's pin.
  live spoken = if session.game.phase == :wrapped {
    @monitor.map(it => spoken_truth(it))
  } else {
    @monitor.map(it => "Monitor {letter(it)}. {spoken_standing(it)}")
  }

  <button
    class="plain mount tone-{tone(@standing).name}"
    class.pinned={@monitor is not none}
    class.selected={@monitor == @watched}
    style.left="{percent(position(mount).0)}%"
    style.top="{percent(position(mount).1)}%"
    style.--hour="{mount * 30}deg"
    aria-label="Mount {mount}"
    aria-description={@spoken}
    disabled={@monitor is none and session.game.phase != :setting_up}
    on.click={focus.press_mount(mount)}
    on.pointerenter={focus.hover(mount)}
    on.pointerleave={focus.hover(none)}
  >
    if @pin is some(pin) and session.level.has_aims() {
      <span class="pointer" style.rotate="{(mount + pin.aim.hours) * 30}deg"></span>
    }
    if @monitor is some(monitor) {
      <b>{letter(monitor)}</b>
      <small>"{mount}"</small>
    } else {
      "{mount}"
    }
  </button>
}

view Handle(prop: Prop) {
  live spot = @layout.spot(prop)

  <button
    id="handle-{prop.name}"
    class="plain handle {prop.name}"
    class.held={@drag?.prop == prop}
    style.left="{percent(@spot.x)}%"
    style.top="{percent(@spot.y)}%"
    aria-label="Move {prop.kind.label}"
    aria-description="{@spot.x} cm right and {@spot.y} cm down. The arrow keys move it."
    on.pointerdown={pick_up(event)}
    on.pointermove={carry(event)}
    on.pointerup={put_down(event)}
    on.pointercancel={@drag = none}
    on.keydown={press_key(prop, event)}
  ></button>
}
