// The desk during the show, with the picture that's going out and the cue that it's for.
import ./broadcast
import ./rules/game { Cut }
import ./rules/picture { Verdict }
import ./rules/rig { letter }
import ./session
import ./viewer { Viewer }

pub view CueDesk() {
  live game = session.game
  live cue = @game.current_cue()
  live cut = @game.cuts.get(@game.cue_index())

  <section class="desk one-screen" aria-label="Desk">
    if @cut is some(cut) {
      <Viewer
        caption="On air: {letter(cut.monitor)}"
        feed={broadcast.feed(@game.camera(cut.monitor))}
        is_on_air={true}
      />
    } else {
      <Viewer caption="Stand by" feed={:blackout}/>
    }
    if @cue is some(cue) {
      <div class="story" role="status">
        <p class="eyebrow">"Cue {@game.cue_index() + 1} of {@game.studio.dance.cues.size}"</p>
        <h2>{cue.step.title}</h2>
        if @cut is some(cut) {
          <Outcome cut={cut} good={@game.good_monitors(cue).map(letter)}/>
        } else {
          <p>"The bar on the plan is Pip's wingspan. The corner has a close-up."</p>
          <p class="muted">
            if session.level.has_shadows() {
              "Which camera lights the whole bar yellow, with no black in it?"
            } else {
              "Which camera lights the whole bar yellow, with no scenery in front? Shadows show "
              "only after the cut."
            }
          </p>
        }
      </div>
    }
  </section>
}

table headline(verdict: Verdict) -> Str {
  :whole        => "A clean shot!"
  :out_of_frame => "Pip is out of the frame."
  :cut_off      => "The frame cuts Pip off."
  :blocked      => "The scenery is in the way."
}

view Outcome(cut: Cut, good: List<Text>) {
  live mine = letter(cut.monitor)
  live others = good.filter(it => it != @mine).join(" or ")
  live is_clean = cut.verdict == :whole

  <p class="verdict" class.tone-good={@is_clean} class.tone-bad={not @is_clean}>
    {headline(cut.verdict)}
  </p>
  <p class="muted advice">
    if @others.is_empty() {
      "No other camera had it."
    } else if @is_clean {
      "{@others} would have done too."
    } else {
      "{@others} had the shot."
    }
    if not @is_clean and not session.game.is_found(cut.monitor) {
      " Your pin for {@mine} is wrong."
    }
  </p>
}
