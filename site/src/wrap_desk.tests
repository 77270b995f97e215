import random
import test_tabs { BrowserTab, css, open_tab, wait }
import ./matinee_1
import ./playing { cut_to, load, perform, pin, right_pins, show_through }
import ./rules/camera { Aim, Camera, Lens }
import ./rules/game { Move }
import ./rules/level { Level }
import ./rules/record { restore }
import ./rules/rig { letter }
import ./rules/studio { Studio, last_number }

with test_tabs

test "a perfect game gets three stars" {
  set_time_limit(120s)
  tab = open_tab("/")
  tab.set_frame_rate(2)
  matinee_1.go_live(tab)
  perform(tab, ["C", "F", "D", "H", "K", "H", "I", "E"])
  expect tab.is_visible("A flawless broadcast") and tab.texts(css(".stars")) == ["★★★"]
}

fn reviewed(tab: BrowserTab) -> List<Text> { tab.texts(css(".stars, .story h2, .tally")) }

// L is really tight.
test "one wrong lens and one miss get two stars" {
  set_time_limit(120s)
  tab = open_tab("/")
  tab.set_frame_rate(2)
  studio = Studio(:matinee, 2)
  load(tab, studio, right_pins(studio) + [:set_lens(11, :medium), :check])
  tab.click("Go live")
  expect tab.is_visible("Go live with 1 pin unconfirmed?")
  tab.click("Start the show")
  cut_to(tab, "I")
  tab.click("Next cue")
  cut_to(tab, "C")
  expect tab.texts(css(".verdict, .advice"))
    == ["The scenery is in the way.", "A or B or H had the shot."]
  expect [1, 2].map(cue => tab.name_of(css(".toolbar li:nth-child({cue})")))
    == ["The Strut: clean", "The Twirl: missed"]
  tab.click("Next cue")
  perform(tab, ["J", "H", "B", "A", "G", "I"])
  expect reviewed(tab)
    == ["★★☆", "The critics liked it", "11 of 12 cameras found", "7 of 8 cues clean"]
}

test "cutting to one camera all through gets one star, or none if the lenses were never set" {
  set_time_limit(120s)
  has_lenses = each(true, false)
  tab = open_tab("/")
  tab.set_frame_rate(2)
  studio = Studio(:matinee, 2)
  pins = right_pins(studio).filter(move => has_lenses or move is :pin(_, _))
  load(tab, studio, pins + [:go_live])
  perform(tab, ["L", "L", "L", "L", "L", "L", "L", "L"])
  expect reviewed(tab)[..3]
    == if has_lenses {
      ["★☆☆", "Pip was in some of it", "12 of 12 cameras found"]
    } else {
      ["☆☆☆", "A show about columns", "4 of 12 cameras found"]
    }
}

// A and B are on each other's mounts, and C has the wrong lens. The second and last cuts miss.
fn play_badly(tab: BrowserTab) {
  tab.set_frame_rate(2)
  matinee_1.pin_all(tab)
  tab.click("Monitor A")
  tab.click("Unpin")
  pin(tab, "A", 7, "Medium")
  pin(tab, "B", 10, "Tight")
  pin(tab, "C", 1, "Tight")
  tab.click("Go live")
  tab.click("Start the show")
  perform(tab, ["L", "A", "D", "H", "A", "C", "A", "B"])
}

test "the wrap counts the cameras and the cues, and shows the true plan" {
  set_time_limit(120s)
  tab = open_tab("/")
  play_badly(tab)
  expect tab.texts(css(".tally")) == ["9 of 12 cameras found", "6 of 8 cues clean"]
  expect tab.texts(css(".mount b")).join("") == "CJLGKDBEHAFI"
  expect tab.texts(css(".mount.tone-bad b")) == ["B", "A"]
  tab.click("Mount 1")
  expect tab.is_visible("C was on mount 1, wide")
  tab.click("Copy result")
  lines = (tab.copied() else panic("nothing was copied")).lines()
  expect lines[..3]
    == ["Where Are the Cameras: Matinee, studio 1", "★☆☆ 9 of 12 cameras found", "🟩🟥🟩🟩🟩🟩🟩🟥"]
  expect lines.size == 4 and lines[3].ends_with("/?level=matinee&studio=1")
}

test "the replay shows each cut in turn, and can be stopped" {
  set_time_limit(120s)
  tab = open_tab("/")
  play_badly(tab)
  tab.click("Replay")
  wait(1.6s)
  for monitor in ["L", "A", "D", "H", "A", "C", "A", "B"] {
    expect tab.texts(css("figcaption")) == ["Replay: {monitor}"]
    expect tab.name_of(css(".desk canvas")) == tab.name_of(css(".monitor.on-air canvas"))
    wait(3.2s)
  }

  tab.click("Replay")
  tab.click("Stop")
  wait(4s)
  expect tab.count(css(".on-air")) == 0
}

// A is really on mount 6, tight, and aimed left. It's cut to twice, and is clean both times.
test "on Tour, a pin with the wrong aim is one mistake, whatever its lens, and the wrap gives the aim" {
  set_time_limit(120s)
  studio = Studio(:tour, 270)
  lens = each(Lens.wide, :tight)
  tab = open_tab("/")
  tab.set_frame_rate(2)
  load(tab, studio, right_pins(studio) + [Move.set_lens(0, lens), :set_aim(0, :right), :go_live])
  perform(tab, ["J", "A", "H", "B", "F", "B", "A", "I"])
  tab.reload()
  expect tab.texts(css(".stars, .tally")) == ["★★☆", "11 of 12 cameras found", "8 of 8 cues clean"]
  expect tab.is_visible("A was on mount 6, tight, left")
  expect described(tab, "Mount 6") == "Camera A was here, tight, aimed left."
  expect tab.attribute(css("[aria-label='Mount 6'] .pointer"), "style") == "rotate: {180 - 30}deg;"
  expect tab.texts(css(".tag"))[0] == "6 {lens.label} Right"

  tab.click("Copy result")
  lines = (tab.copied() else panic("nothing was copied")).lines()
  expect lines[..2] == ["Where Are the Cameras: Tour, studio 270", "★★☆ 11 of 12 cameras found"]
  friend = open_tab("/?{lines[3].cut('?').1 else ""}", browser: "friend")
  expect friend.is_visible("Tour · Studio 270")
}

fn described(tab: BrowserTab, target: Str) -> Text {
  (tab.attribute(target, "aria-description") else "").cut_text(" No picture.").0
}

test "after the show, a screen reader is told the truth at a mount, and of the pin at a monitor" {
  var pins = List<Move>()
  for monitor, mount in [15, 4, 7, 3, 11, 13, 9, 1, 8, 2, 10, 5] { pins.push(:pin(monitor, mount)) }
  tab = open_tab("/")
  load(tab, Studio(:tour, 417), pins + show_through(8))
  expect ["Mount 24", "Mount 15", "Mount 4"].map(it => described(tab, it))
    == ["Camera B was here, medium, aimed middle.", "Camera A was here, medium, aimed left.", ""]
  expect ["Monitor B", "Monitor A", "Monitor C"].map(it => described(tab, it)) == [
    "Your pin was on mount 4, medium, aimed middle. Your pin had the wrong mount.",
    "Your pin was on mount 15, medium, aimed middle. Your pin had the right mount, but the wrong aim.",
    "Your pin was on mount 7, medium, aimed middle. Your pin had the right mount, but the wrong lens.",
  ]
}

fn in_words(camera: Camera, level: Level) -> Text {
  "{camera.lens.name}" + if level == :tour { ", aimed {camera.aim.name}" } else { "" }
}

// Pins are swapped and set at random, so some are right and the rest are wrong in every way.
fn drawn_pins(studio: Studio, edit rng: random.Rng) -> List<Move> {
  var moves = right_pins(studio)
  (a, b) = (rng.below(6), 6 + rng.below(6))
  moves.extend([:pin(a, studio.rig.cameras[b].mount), :pin(b, studio.rig.cameras[a].mount)])
  for monitor in 0..12 {
    if rng.below(2) == 0 { moves.push(:set_lens(monitor, Lens.all[rng.below(3)])) }
    if rng.below(2) == 0 { moves.push(:set_aim(monitor, Aim.all[rng.below(3)])) }
  }

  moves
}

test "whatever the pins, each mount gives just the facts, and each monitor says what its pin got wrong" {
  set_time_limit(120s)
  level = each(Level.all)
  var rng = random.stream(each(0..2), Int(level))
  studio = Studio(level, 1 + rng.below(last_number))
  setup = drawn_pins(studio, edit rng)
  pins = restore(studio, setup).pins
  tab = open_tab("/")
  tab.set_frame_rate(2)
  load(tab, studio, setup + show_through(8))
  for monitor, truth in studio.rig.cameras {
    expect described(tab, "Mount {truth.mount}")
      == "Camera {letter(monitor)} was here, {in_words(truth, level)}."

    guess = pins.guess(monitor) else panic("the show has every pin")
    (place, verdict) = described(tab, "Monitor {letter(monitor)}").cut_text(". ")
    expect place == "Your pin was on mount {guess.mount}, {in_words(guess, level)}"
    said = verdict else ""
    is_on_mount = guess.mount == truth.mount
    expect said.starts_with("Your pin ")
    expect said.contains("was right") == (guess == truth)
    expect said.contains("wrong mount") == not is_on_mount
    expect said.contains("lens") == (is_on_mount and guess.lens != truth.lens)
    expect said.contains("aim") == (is_on_mount and guess.aim != truth.aim)
  }
}
