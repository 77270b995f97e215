// Choosing a show to play, by hand or by a friend's link.
import browser
import router
import widgets/dialog
import ./focus
import ./rules/level { Level }
import ./rules/studio { StudioNumber, last_number }
import ./session

data Choice { level: Level, number: StudioNumber }

// What the dialog starts with, while it's open.
var offer: Choice? = none

// Offers any studio but this one.
pub fn open() {
  number = (session.number + Random.below(last_number - 1)) % last_number + 1
  @offer = Choice { level: session.level, number }
}

fn start(choice: Choice) {
  if not session.start(choice.level, choice.number) { return }
  @offer = none
  focus.reset()
}

pub fn link() -> Text {
  page_address = "{window.location.origin}{window.location.pathname}"
  "{page_address}?level={session.level.name}&studio={session.number}"
}

fn linked_choice() -> Choice? {
  level = try Level.from_name(try router.query("level"))
  number = try StudioNumber.of(try (try router.query("studio")).to_int())
  Choice { level, number }
}

// A link never throws away a game without asking. It's taken out of the address, or each reload
// would follow it again.
task follow_link {
  choice = linked_choice() else return
  router.replace("?")
  if choice.level == session.level and choice.number == session.number { return }
  if session.has_begun { @offer = choice } else { start(choice) }
}

table pitch(level: Level) -> Str {
  :matinee  => "One ring of mounts, and a sketch of what each guess would see."
  :evening  => "Two rings and no sketches. Is it near and wide, or far and zoomed in?"
  :premiere => "Two rings, and hardly any light. Make every flash count."
  :tour     => "Two rings and sketches, but most cameras point away from the middle. Go and find them."
}

pub view NewShow() {
  if @offer is some(offer) { <Chooser offer={offer}/> }
}

view Chooser(offer: Choice) {
  var level = offer.level
  var number: StudioNumber? = offer.number

  <dialog.Dialog aria-label="New show" on.close={@offer = none}>
    <form on.submit={if @number is some(number) { start(Choice { level: @level, number }) }}>
      <h2>"New show"</h2>
      <fieldset aria-label="Level">
        for choice in Level.all {
          <label class="level">
            <input
              type="radio"
              name="level"
              aria-label={choice.title}
              checked={choice == @level}
              on.change={@level = choice}
            />
            <span>
              <b>{choice.title}</b>
              <small>
                "{Int(choice.flashes).with_noun("flash", "flashes")}, "
                {Int(choice.checks).with_noun("check", "checks")}
              </small>
              <span>{pitch(choice)}</span>
            </span>
          </label>
        }
      </fieldset>
      <label>
        "Studio"
        <input inputmode="numeric" aria-label="Studio" value={edit @number}/>
        <small>
          "From 1 to {last_number}. The same level and number always give the same puzzle."
        </small>
      </label>
      if session.is_under_way {
        <p class="warning">"This ends the show that you're working on."</p>
      }
      <footer>
        <button type="button" on.click={@offer = none}>"Cancel"</button>
        <button class="primary" disabled={@number is none}>"Start"</button>
      </footer>
    </form>
  </dialog.Dialog>
}
