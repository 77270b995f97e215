import test_tabs { css, open_tab, wait }
import ./playing { cut_to, load, pin, right_pins, selected, show_through, skip_to_cue }
import ./rules/studio { Studio }

with test_tabs

const ending_notice = "This ends the show that you're working on."

test "a new show has its level's mounts, flashes and checks, and none of the old pins" {
  tab = open_tab("/")
  pin(tab, "C", 4, "Wide")
  tab.click("New show")
  expect tab.is_visible(ending_notice)
  tab.click("Premiere")
  tab.type("Studio", "1000")
  expect tab.is_disabled("Start")
  tab.type("Studio", "42")
  tab.click("Start")
  expect tab.is_visible("Premiere · Studio 42") and tab.is_visible("Five minutes to air")
  expect tab.count(css(".mount")) == 24 and tab.count(css(".mount b")) == 0
  expect tab.texts(css("#flashes-left, #checks-left")) == ["2 left", "1 left"]

  tab.click("Flash the lights")
  tab.click("Mount 20")
  expect tab.texts(css("figcaption")) == ["Monitor A"]
}

test "Tour is offered last, and has two rings, three flashes, two checks and sketches" {
  tab = open_tab("/")
  tab.click("New show")
  expect tab.texts(css(".level b")) == ["Matinee", "Evening", "Premiere", "Tour"]
  tab.click("Tour")
  tab.type("Studio", "999")
  tab.click("Start")
  expect tab.is_visible("Tour · Studio 999") and tab.count(css(".mount")) == 24
  expect tab.texts(css("#flashes-left, #checks-left")) == ["3 left", "2 left"]

  tab.click("Flash the lights")
  tab.click("Mount 20")
  expect tab.texts(css("figcaption"))[1].starts_with("Sketch from mount 20")
  expect tab.count(css(".wall canvas[aria-label='An empty stage']")) >= 4
}

test "the next show is another studio, and starts afresh even if the replay was running" {
  tab = open_tab("/")
  tab.set_frame_rate(2)
  studio = Studio(:matinee, 2)
  load(tab, studio, right_pins(studio) + show_through(8))
  for control in ["Monitor D", "Replay"] { tab.click(control) }
  expect tab.count(css(".monitor.on-air")) == 1
  tab.click("Next show")
  expect tab.is_checked("Matinee") and tab.value("Studio") != "2"
  expect not tab.is_visible(ending_notice)
  tab.type("Studio", "3")
  tab.click("Start")
  expect tab.is_visible("Matinee · Studio 3") and selected(tab) == "A" and tab.is_disabled("Undo")
  expect tab.count(css(".on-air")) == 0
  wait(30s)
  expect tab.count(css(".on-air")) == 0
}

test "a link opens its studio once" {
  tab = open_tab("/?level=evening&studio=417")
  expect tab.is_visible("Evening · Studio 417")
  tab.click("New show")
  expect not tab.is_visible(ending_notice)
  tab.type("Studio", "3")
  tab.click("Start")
  tab.reload()
  expect tab.is_visible("Evening · Studio 3")
}

test "a link asks before it ends a game, and a broken one is ignored" {
  tab = open_tab("/")
  pin(tab, "A", 4, "Wide")
  tab.visit("/?level=evening&studio=417")
  expect tab.value("Studio") == "417" and tab.is_checked("Evening")
  tab.click("Cancel")
  for link in ["/?level=evening&studio=0", "/?level=gala&studio=2", "/?level=matinee&studio=1"] {
    tab.visit(link)
    expect tab.texts(css(".tag")) == ["4 Wide"] and not tab.is_visible(ending_notice)
  }
}

test "a link asks before it throws away a finished show's score and replay" {
  tab = open_tab("/")
  skip_to_cue(tab, Studio(:matinee, 1), 8)
  cut_to(tab, "E")
  tab.click("Wrap up")
  tab.visit("/?level=evening&studio=417")
  expect tab.texts(css("#billing")) == ["Matinee · Studio 1"]
  tab.click("Cancel")
  expect tab.is_visible("Copy result")
}

test "however far a game has got, a link leaves its save alone until the player agrees" {
  studio = Studio(:matinee, 1)
  moves = right_pins(studio) + show_through(8)

  // These are the first move, and the last of each phase.
  made = each(1, 24, 39, 40, 41)
  tab = open_tab("/")
  tab.set_frame_rate(2)
  load(tab, studio, moves[..made])
  saved = tab.stored(:local, "game")
  tab.visit("/?level=evening&studio=417")
  expect tab.stored(:local, "game") == saved
  tab.click("Start")
  expect tab.is_visible("Evening · Studio 417")
}
