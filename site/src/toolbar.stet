// The buttons under the plan.
import icons { Icon }
import ./session

pub view Toolbar() {
  live game = session.game
  live is_worth_flashing = @game.flashes_left() > 0 and not @game.flashes.has(@game.layout)

  <div class="toolbar">
    <button
      class.primary={@is_worth_flashing}
      aria-label="Flash the lights"
      disabled={@game.flashes_left() == 0}
      on.click={session.play(:flash)}
    >
      <Icon name={icons.zap}/>
      "Flash"
      <small id="flashes-left">"{@game.flashes_left()} left"</small>
    </button>
    if @game.flashes.size > 1 {
      <div class="segmented" role="group" aria-label="Flashes so far">
        for index in 0..@game.flashes.size {
          <button
            aria-label="Show flash {index + 1}"
            aria-pressed={index == @game.shown_flash}
            on.click={session.play(:recall(index))}
          >
            "{index + 1}"
          </button>
        }
      </div>
    }
    <button
      class="end"
      aria-label="Check the pins"
      disabled={@game.checks_left() == 0 or @game.pins.placed_count() == 0}
      on.click={session.play(:check)}
    >
      <Icon name={icons.list_checks}/>
      "Check"
      <small id="checks-left">"{@game.checks_left()} left"</small>
    </button>
  </div>
}
