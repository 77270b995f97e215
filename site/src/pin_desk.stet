// The desk before the show, where the selected monitor is shown large and its pin is set.
import icons { Icon }
import ./broadcast
import ./focus
import ./rules/camera { Aim, Lens }
import ./rules/rig { letter }
import ./session
import ./tone { ToneIcon, tone }
import ./viewer { Viewer }
import ./wording { camera_words, standing_words }

pub view PinDesk() {
  <section
    class="desk"
    class.with-aim={session.level.has_aims()}
    class.one-screen={not session.level.has_sketches()}
    aria-label="Desk"
  >
    <Viewer
      caption="Monitor {letter(focus.selected)}"
      feed={broadcast.feed(session.game.camera(focus.selected))}
    />
    if session.level.has_sketches() { <Sketch/> }
    <PinControls/>
  </section>
}

// What the camera would see if the player's guess were right.
view Sketch() {
  if focus.trial is some(camera) and not session.game.flashes.is_empty() {
    <Viewer caption="Sketch from {camera_words(camera)}" feed={broadcast.feed(camera)}/>
  } else {
    <p class="note">"After a flash, pick a mount to see a sketch of its view here."</p>
  }
}

view PinControls() {
  live monitor = focus.selected
  live guess = session.game.pins.guess(@monitor)
  live standing = session.game.standing(@monitor)

  <div class="controls">
    <hgroup>
      <h2>
        if @guess is some(guess) {
          "{letter(@monitor)} is on mount {guess.mount}"
        } else {
          "Where is {letter(@monitor)}?"
        }
      </h2>
      <p class="standing tone-{tone(@standing).name}">
        <ToneIcon of={tone(@standing)}/>
        {standing_words(@standing, session.level)}
      </p>
    </hgroup>
    <div class="segmented" role="group" aria-label="Lens">
      for lens in Lens.all {
        <button
          aria-pressed={lens == session.game.pins.lens(@monitor)}
          disabled={@standing == :confirmed}
          on.click={focus.set_lens(lens)}
        >
          {lens.label}
        </button>
      }
    </div>
    if session.level.has_aims() {
      <div class="segmented" role="group" aria-label="Aim">
        for aim in Aim.all {
          <button
            aria-pressed={aim == session.game.pins.aim(@monitor)}
            disabled={@standing == :confirmed}
            on.click={focus.set_aim(aim)}
          >
            {aim.label}
          </button>
        }
      </div>
    }
    <div class="pair">
      <button
        disabled={@standing is :unpinned | :confirmed}
        on.click={session.play(:unpin(@monitor))}
      >
        "Unpin"
      </button>
      <button aria-label="Next monitor" on.click={focus.select_next()}>
        "Next"
        <Icon name={icons.arrow_right}/>
      </button>
    </div>
    if not session.level.has_sketches() {
      <p class="tip wide-only">
        "Order and overlap give the side. Rounder floor rings mean the inner mount. Size then gives "
        "the lens."
      </p>
    }
  </div>
}
