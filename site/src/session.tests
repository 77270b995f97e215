import json
import test_tabs { BrowserTab, css, open_tab, wait }
import ./matinee_1
import ./playing { cut_to, load, pin, pin_aimed, right_pins, saved_in, skip_to_cue }
import ./rules/stage { Spot }

with test_tabs

test "a reload in the middle of the show gives no second try at the cue" {
  tab = open_tab("/")
  tab.set_frame_rate(2)
  matinee_1.go_live(tab)
  cut_to(tab, "B")
  tab.reload()
  expect tab.is_visible("On air: B") and tab.is_visible("Pip is out of the frame.")
}

// Which monitor is selected isn't saved, so this goes back to the first.
fn state_of(tab: BrowserTab) -> List<Text> {
  tab.click("Monitor A")
  monitors = List.filled_by(12, i => {
    tab.attribute(css(".monitor:nth-child({i + 1})"), "aria-description") else ""
  })

  place = if tab.is_visible("Move Pip") {
    tab.attribute("Move Pip", "aria-description")
  } else {
    none
  }

  monitors + [tab.screen(), place else ""]
}

fn expect_saved(tab: BrowserTab, steps: fn()) {
  before = state_of(tab)
  steps()
  left = state_of(tab)
  tab.reload()
  expect state_of(tab) == left and left != before
}

test "after each kind of move, a reload brings the game back as it was left" {
  set_time_limit(480s)
  tab = open_tab("/?level=evening&studio=417")
  tab.set_frame_rate(2)
  expect_saved(tab, () => tab.click("Flash the lights"))
  expect_saved(tab, () => tab.press_in("Move Pip", "up"))
  expect_saved(tab, () => tab.click("Flash the lights"))
  expect_saved(tab, () => tab.click("Show flash 1"))
  expect_saved(tab, () => tab.click("Mount 19"))
  expect_saved(tab, () => tab.click("Tight"))
  expect_saved(tab, () => tab.click("Check the pins"))
  expect_saved(tab, () => tab.click("Unpin"))
  matinee_1.pin_all(tab)
  expect_saved(tab, () => {
    tab.click("Go live")
    tab.click("Start the show")
  })

  expect_saved(tab, () => cut_to(tab, "B"))
  expect_saved(tab, () => tab.click("Next cue"))
  expect_saved(tab, () => {
    for _ in 2..8 {
      cut_to(tab, "C")
      tab.click("Next cue")
    }

    cut_to(tab, "D")
    tab.click("Wrap up")
  })

  expect tab.is_visible("Evening · Studio 417") and tab.is_visible("Copy result")
}

test "on Tour, a reload brings back each pin's aim, on the plan or off it" {
  set_time_limit(120s)
  tab = open_tab("/?level=tour&studio=417")
  tab.click("Flash the lights")
  expect_saved(tab, () => tab.click("Left"))
  expect_saved(tab, () => tab.click("Mount 19"))
  expect_saved(tab, () => pin_aimed(tab, "B", 2, "Wide", "Right"))
  expect_saved(tab, () => tab.click("Check the pins"))
  expect tab.texts(css(".tag")) == ["19 Medium Left", "2 Wide Right"]
}

// Another tab saves these moves, and this one doesn't hear of it, as when it's frozen.
fn miss(tab: BrowserTab, moves: [Move]) {
  var record = saved_in(tab)
  record.moves.extend(moves)
  tab.store(:local, "game", json.encode(record), is_heard: false)
}

test "if two tabs cut at the same moment, the first cut stands" {
  tab = open_tab("/")
  tab.set_frame_rate(2)
  matinee_1.go_live(tab)
  miss(tab, [:cut_to(1)])
  cut_to(tab, "C")
  expect tab.is_visible("On air: B")
  tab.click("Next cue")
  tab.reload()
  expect tab.texts(css(".toolbar li")) == ["B", "2", "3", "4", "5", "6", "7", "8"]
}

test "a move that was meant for one show isn't made in the one that another tab has just started" {
  tab = open_tab("/")
  tab.store(:local, "game", json.encode(Record { level: :premiere, number: 9 }), is_heard: false)
  tab.click("Flash the lights")
  expect tab.is_visible("Premiere · Studio 9") and tab.texts(css("#flashes-left")) == ["2 left"]
}

test "a cut that was meant for one cue isn't made on the next" {
  tab = open_tab("/")
  skip_to_cue(tab, Studio(:matinee, 1), 1)
  miss(tab, [:cut_to(11), :next_cue])
  cut_to(tab, "C")
  expect tab.texts(css(".toolbar li")) == ["L", "2", "3", "4", "5", "6", "7", "8"]
}

test "a new show doesn't end one that another tab has begun without a warning" {
  tab = open_tab("/")
  load(tab, Studio(:matinee, 1), [])
  miss(tab, [:pin(0, 4)])
  tab.click("New show")
  tab.type("Studio", "42")
  tab.click("Start")
  expect saved_in(tab) == Record { moves: [:pin(0, 4)] }
  expect tab.is_visible("This ends the show that you're working on.")
  tab.click("Start")
  expect saved_in(tab) == Record { number: 42 }
}

test "the question about going live doesn't outlast the pins that it was about" {
  tab = open_tab("/")
  (asked_about, other) = (Studio(:matinee, 1), Studio(:premiere, 9))
  load(tab, asked_about, right_pins(asked_about))
  tab.click("Go live")
  expect tab.is_visible("Start the show")
  load(tab, other, right_pins(other))
  expect not tab.is_visible("Start the show") and not tab.is_visible("Cue 1 of 8")
  tab.click("Go live")
  tab.click("Start the show")
  expect tab.is_visible("Cue 1 of 8")
}

// A game, a control that changes it, and what another tab might do that would leave that legal.
data Race { moves: List<Move>, control: Text, key: Text = "enter", missed: List<Move> }

fn races() -> List<Race> {
  pins = right_pins(Studio(:matinee, 1))
  setup = pins + [:flash, :place(:mascot, Spot { x: 0, y: 100 })]
  moved: List<Move> = [:place(:red_pole, Spot { x: 0, y: -200 })]
  ["Flash the lights", "Show flash 1", "Wide", "Unpin", "Undo", "Check the pins", "New show"].map(
    control => Race { moves: setup, control, missed: moved }
  )
    + [
      Race { moves: setup, control: "Move Pip", key: "up", missed: moved },
      Race { moves: [:flash], control: "Mount 4", missed: moved },
      Race { moves: pins + [:check], control: "Go live", missed: moved },
      Race { moves: pins + [:go_live], control: "Cut to A", missed: [:cut_to(1), :next_cue] },
      Race {
        moves: pins + [:go_live, :cut_to(1)],
        control: "Next cue",
        missed: [:next_cue, :cut_to(1)],
      },
    ]
}

// The show's button ignores a key that comes straight after a step.
fn use_control(tab: BrowserTab, race: Race) {
  wait(600ms)
  tab.press_in(race.control, race.key)
  if race.control == "New show" { tab.press_in("Start", "enter") }
}

test "every control changes only a game that its tab has shown, and otherwise says why not" {
  set_time_limit(120s)
  race = each(races())
  tab = open_tab("/")
  tab.set_frame_rate(2)
  load(tab, Studio(:matinee, 1), race.moves)
  use_control(tab, race)
  expect saved_in(tab) != Record { moves: race.moves }

  load(tab, Studio(:matinee, 1), race.moves)
  miss(tab, race.missed)
  use_control(tab, race)
  expect saved_in(tab) == Record { moves: race.moves + race.missed }
  expect tab.is_visible("Another tab has changed the game. Take a look, and try again.")
}

test "an aim isn't set in a game that its tab hasn't shown" {
  tab = open_tab("/")
  load(tab, Studio(:tour, 1), [:pin(0, 4)])
  miss(tab, [:pin(0, 5)])
  tab.click("Left")
  expect tab.texts(css(".tag")) == ["5 Medium Middle"]
  expect tab.is_visible("Another tab has changed the game. Take a look, and try again.")
}

test "Undo doesn't take back a change that its tab hasn't shown, or select anything" {
  tab = open_tab("/")
  load(tab, Studio(:matinee, 1), [:pin(2, 4)])
  miss(tab, [:pin(1, 5)])
  tab.press("z")
  expect tab.texts(css(".tag")) == ["5 Medium", "4 Medium"] and tab.is_visible("Where is A?")
}

test "two tabs play one game" {
  first = open_tab("/")
  second = open_tab("/")
  first.click("Flash the lights")
  pin(first, "A", 4, "Wide")
  pin(second, "B", 4, "Tight")
  second.click("Flash the lights")
  for tab in [first, second] {
    expect tab.texts(css(".mount b")) == ["B"] and tab.texts(css("#flashes-left")) == ["4 left"]
  }
}

test "the game goes on when nothing can be saved" {
  tab = open_tab("/")
  tab.set_storage_full(true)
  pin(tab, "A", 4, "Wide")
  pin(tab, "B", 5, "Tight")
  expect tab.texts(css(".tag")) == ["4 Wide", "5 Tight"]
  tab.press_in("New show", "enter")
  tab.type("Studio", "42")
  tab.click("Start")
  pin(tab, "C", 6, "Wide")
  expect tab.is_visible("Matinee · Studio 42") and tab.texts(css(".tag")) == ["6 Wide"]
}

test "a save that can't be read gives a new game" {
  tab = open_tab("/")
  tab.store(:local, "game", `{"level":"evening","number":5000}`)
  tab.reload()
  expect tab.is_visible("Matinee · Studio 1")
  tab.click("Flash the lights")
  expect saved_in(tab) == Record { moves: [:flash] }
}

// The game wrote this before it had Tour, so it's kept as text. It has every kind of move that
// there was.
const save_from_before_tour = """
  \{"level":"matinee","number":2,"moves":["flash",\{"place":["mascot",\{"x":0,"y":100}]},
  \{"recall":0},\{"pin":[0,1]},\{"unpin":0},
  \{"pin":[0,7]},\{"set_lens":[0,"wide"]},\{"pin":[1,10]},\{"set_lens":[1,"wide"]},
  \{"pin":[2,8]},\{"set_lens":[2,"medium"]},\{"pin":[3,1]},\{"set_lens":[3,"tight"]},
  \{"pin":[4,9]},\{"set_lens":[4,"medium"]},\{"pin":[5,3]},\{"set_lens":[5,"tight"]},
  \{"pin":[6,5]},\{"set_lens":[6,"medium"]},\{"pin":[7,4]},\{"set_lens":[7,"tight"]},
  \{"pin":[8,2]},\{"set_lens":[8,"wide"]},\{"pin":[9,12]},\{"set_lens":[9,"wide"]},
  \{"pin":[10,6]},\{"set_lens":[10,"medium"]},\{"pin":[11,11]},\{"set_lens":[11,"tight"]},
  "check","go_live",\{"cut_to":0},"next_cue",\{"cut_to":0},"next_cue",\{"cut_to":0},"next_cue",
  \{"cut_to":0},"next_cue",\{"cut_to":0},"next_cue"]}
  """

test "a game that was saved before Tour opens just as it did" {
  tab = open_tab("/")
  tab.set_frame_rate(2)
  tab.store(:local, "game", save_from_before_tour)
  tab.reload()
  expect tab.is_visible("Matinee · Studio 2") and tab.is_visible("Cue 6 of 8")
  expect tab.texts(css(".tag.tone-good")).join(", ")
    == "7 Wide, 10 Wide, 8 Medium, 1 Tight, 9 Medium, 3 Tight, 5 Medium, 4 Tight, 2 Wide, 12 Wide, "
      + "6 Medium, 11 Tight"
  expect tab.attribute("Monitor A", "aria-description") == "Confirmed. No picture."
  expect tab.attribute("Mount 7", "aria-description") == "Monitor A. Confirmed."
  expect not tab.screen().lower_ascii().contains("aim")
  cut_to(tab, "A")
  expect tab.texts(css(".verdict, .advice")) == ["A clean shot!", "No other camera had it."]
}

// This is in the format from before Undo. Its second aim altered nothing.
const save_from_before_undo = """
  \{"level":"tour","number":417,"moves":["flash",\{"pin":[0,4]},\{"set_aim":[0,"right"]},"check",
  \{"pin":[1,4]},\{"set_aim":[1,"middle"]}]}
  """

test "a game that was saved before Undo opens just as it did, with its changes to undo" {
  tab = open_tab("/")
  tab.store(:local, "game", save_from_before_undo)
  tab.reload()
  shown = css(".tag, .mount b, #flashes-left, #checks-left")
  expect tab.texts(shown) == ["4 Medium Middle", "B", "2 left", "1 left"]
  tab.click("Undo")
  expect tab.texts(shown) == ["4 Medium Right", "A", "2 left", "1 left"]
}
