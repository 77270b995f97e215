// The desk before anything has happened.
import ./drawing/puppet { Pose }
import ./drawing/shot { Shot }
import ./help
import ./rules/camera { Camera }
import ./rules/stage { Figure, Spot }
import ./viewer { Viewer }

const portrait = Shot {
  camera: Camera { mount: 6, lens: :tight },
  figures: [Figure { kind: :mascot, spot: Spot { x: 0, y: 0 } }],
  pose: Pose { turn: -0.3, lean: 0.08, right_wing: 2.4 },
  hue: 290,
}

pub view WelcomeDesk() {
  <section class="desk one-screen" aria-label="Desk">
    <Viewer caption="Pip, tonight's star" feed={:shot(portrait)}/>
    <div class="story">
      <p class="eyebrow">"Five minutes to air"</p>
      <h2>"Nobody labeled the cameras"</h2>
      <p class="muted">
        "Use what each one sees to find where it stands. Then call the shots for Pip's big dance."
      </p>
      <p><button class="link" on.click={help.open()}>"Show me how"</button></p>
    </div>
  </section>
}
