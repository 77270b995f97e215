// Plays cues as the page says to, going by nothing but the colors on the plan.
import random
import test_tabs { BrowserTab, css, open_tab, wait }
import ./pinhole { heading, sight_of }
import ./plan_ruler { Ruler, measure_close_up, measure_plan }
import ./playing { cut_to, pin, skip_to_cue }
import ./rules/camera { Aim, Camera, Mount }
import ./rules/level { Level }
import ./rules/stage { Spot }
import ./rules/studio { Studio, last_number }

with test_tabs

type CueNumber = Int where 1 <= it <= 8

const lit = "============"
const dark = "............"

// Reads a bar that's square to a camera with this mount and aim every 12 cm, from its left to its
// right. Yellow is "=" and black is ".".
fn read_bar(ruler: Ruler, mount: Mount, aim: Aim, middle: Spot) -> Text {
  angle = heading(Camera { mount, lens: :wide, aim })
  marks = List.filled_by(12, i => {
    along = 12.0 * F64(i) - 66.0
    color = ruler.color_at(F64(middle.x) - along * angle.cos(), F64(middle.y) - along * angle.sin())
    if color.b > 90 { "?" } else if color.r > 128 { "=" } else { "." }
  })

  marks.join("")
}

// Selects the pin on `mount`, and reads the bar on Pip's mark.
fn bar(tab: BrowserTab, studio: Studio, cue: CueNumber, mount: Mount, aim: Aim = :middle) -> Text {
  tab.click("Mount {mount}")
  read_bar(measure_plan(tab, studio.level), mount, aim, studio.dance.cues[cue - 1].mark)
}

fn close_up(tab: BrowserTab, mount: Mount, aim: Aim = :middle) -> Text {
  tab.click("Mount {mount}")
  read_bar(measure_close_up(tab), mount, aim, Spot { x: 0, y: 0 })
}

// A is on mount 7. D, on mount 1, has a column over one wing, and C, on 8, is too near for the
// feet.
test "the plan points to the one camera that has the shot" {
  tab = open_tab("/")
  studio = Studio(:matinee, 2)
  skip_to_cue(tab, studio, 6)
  expect tab.is_visible("Which camera lights the whole bar yellow, with no black in it?")
  expect [7, 1, 8].map(mount => bar(tab, studio, 6, mount)) == [lit, "==========..", dark]
  expect tab.name_of(css("#plan canvas")) == "Floor plan" and tab.count(css(".verdict")) == 0
  cut_to(tab, "A")
  expect tab.texts(css(".verdict, .advice")) == ["A clean shot!", "No other camera had it."]
}

test "the README's example runs as shown, from the first flash to a clean cut" {
  set_time_limit(120s)
  tab = open_tab("/?level=matinee&studio=2")
  tab.set_frame_rate(2)
  tab.click("Flash the lights")
  tab.click("Mount 7")
  (monitor, sketch) =
    (css(".desk figure:nth-child(1) canvas"), css(".desk figure:nth-child(2) canvas"))
  expect tab.name_of(monitor).ends_with("the red pole at 55%, Pip at 31%, the blue pole at 44%")
  expect tab.name_of(sketch).contains("Pip at 47%")
  tab.click("Wide")
  expect tab.name_of(sketch) == tab.name_of(monitor)
  for (name, mount) in [("B", 10), ("I", 2), ("J", 12)] { pin(tab, name, mount, "Wide") }
  for (name, mount) in [("C", 8), ("E", 9), ("G", 5), ("K", 6)] { pin(tab, name, mount, "Medium") }
  for (name, mount) in [("D", 1), ("F", 3), ("H", 4), ("L", 11)] { pin(tab, name, mount, "Tight") }
  tab.click("Check the pins")
  expect tab.has_text(css("#director"), "That's all twelve confirmed.")

  tab.click("Go live")
  expect tab.is_visible("The Strut")
  expect [7, 2].map(mount => bar(tab, Studio(:matinee, 2), 1, mount)) == [".........===", lit]
  tab.click("Cut to I")
  expect tab.is_visible("A clean shot!")
}

test "a wing that's outside the side of the frame is black" {
  tab = open_tab("/")
  studio = Studio(:matinee, 3)
  skip_to_cue(tab, studio, 4)
  expect [9, 6].map(mount => bar(tab, studio, 4, mount)) == [lit, "..=========="]
}

// H is on mount 3, and B on mount 24, with the blue pole in front.
test "in the evening, the scenery darkens the bar only after the cut" {
  tab = open_tab("/")
  studio = Studio(:evening, 52)
  skip_to_cue(tab, studio, 6)
  expect tab.has_text(css(".story"), "with no scenery in front? Shadows show only after the cut.")
  expect [3, 24].map(mount => bar(tab, studio, 6, mount)) == [lit, lit]
  cut_to(tab, "H")
  expect [3, 24].map(mount => bar(tab, studio, 6, mount)) == [lit, "======...==="]
}

test "a pin with the wrong lens misleads until the show has wrapped" {
  set_time_limit(120s)
  tab = open_tab("/")
  studio = Studio(:matinee, 2)
  skip_to_cue(tab, studio, 6, mistakes: [:set_lens(0, :tight)])
  expect bar(tab, studio, 6, 7) == dark
  cut_to(tab, "A")
  expect tab.is_visible("A clean shot!") and bar(tab, studio, 6, 7) == dark

  for _ in 0..2 {
    tab.click("Next cue")
    cut_to(tab, "A")
  }

  tab.click("Wrap up")
  tab.click("Replay")
  wait(17.6s)
  expect bar(tab, studio, 6, 7) == lit
}

// A is on mount 6, tight, and aimed left, and the mark is near (-300, 40). B, on mount 4, has the
// blue pole in front.
test "on Tour, the bar follows the pin's aim, and the scenery darkens it only after the cut" {
  tab = open_tab("/")
  studio = Studio(:tour, 270)
  skip_to_cue(tab, studio, 2, mistakes: [:set_aim(0, :middle)])
  expect bar(tab, studio, 2, 6) == dark
  cut_to(tab, "A")
  expect tab.is_visible("A clean shot!")

  skip_to_cue(tab, studio, 2)
  expect tab.has_text(css(".story"), "Shadows show only after the cut.")
  expect bar(tab, studio, 2, 6, aim: :left) == lit and bar(tab, studio, 2, 4) == lit
  cut_to(tab, "A")
  expect bar(tab, studio, 2, 6, aim: :left) == lit and bar(tab, studio, 2, 4).contains(".")
}

// A and B are both wide, and are pinned on each other's mounts.
test "the bar faces a pin's mount, and gives no sign of the real one" {
  tab = open_tab("/")
  studio = Studio(:matinee, 2)
  skip_to_cue(tab, studio, 6)
  with_right_pins = [7, 10].map(mount => bar(tab, studio, 6, mount))
  skip_to_cue(tab, studio, 6, mistakes: [:pin(0, 10), :pin(1, 7)])
  expect [7, 10].map(mount => bar(tab, studio, 6, mount)) == with_right_pins
  expect tab.is_visible("Cut to A") and with_right_pins == [lit, "=...=======."]
}

// From mount 9, the blue pole takes 14 cm of a wing, which is about the least that any miss loses.
test "the close-up shows the narrowest of misses on a phone, and holds back its shadow too" {
  tab = open_tab("/")
  tab.resize(360, 740)
  skip_to_cue(tab, Studio(:evening, 2), 5)
  expect close_up(tab, 9) == lit
  cut_to(tab, "A")
  expect close_up(tab, 9) == "===========."
}

// What `read_bar` should find, by the model. Where rounding could go either way, this has "~".
fn modeled_bar(studio: Studio, cue: CueNumber, camera: Camera) -> Text {
  pip = sight_of(camera, studio.dance.cues[cue - 1].dancer())
  scenery = studio.dance.scenery.map(figure => sight_of(camera, figure))
  marks = List.filled_by(12, i => {
    (x, feet) = pip.point(12.0 * F64(i) - 66.0, 0.0)

    // How far into the worst loss this point is. Scenery is taller than Pip, so only sides matter.
    var loss = max(x.abs() - 800.0, feet - 600.0)
    for other in scenery {
      if other.depth < pip.depth { loss = max(loss, other.inset(x)) }
    }

    if loss.abs() < 3.0 * pip.scale { "~" } else if loss > 0.0 { "." } else { "=" }
  })

  marks.join("")
}

fn expect_agreement_on_phone(studio: Studio, cue: CueNumber) {
  tab = open_tab("/")
  tab.resize(360, 740)
  skip_to_cue(tab, studio, cue)
  cut_to(tab, "A")
  tags = tab.texts(css(".tag"))
  for monitor, camera in studio.rig.cameras {
    modeled = modeled_bar(studio, cue, camera)
    Camera { mount, aim, .. } = camera
    for reading in [bar(tab, studio, cue, mount, aim: aim), close_up(tab, mount, aim: aim)] {
      expect if tags[monitor] == "Clean" { reading == lit } else { reading.contains(".") }
      expect List.filled_by(12, i => modeled[i] == '~' or modeled[i] == reading[i]).all(it => it)
    }
  }
}

// Each run takes seconds, so this draws one studio for each cue of each level.
test "on a phone, the plan agrees with the wall and the model about every camera" {
  set_time_limit(120s)
  level = each(Level.all)
  cue = each(1..=8)
  var rng = random.stream(cue, Int(level))
  expect_agreement_on_phone(Studio(level, 1 + rng.below(last_number)), cue)
}

test "where two cameras have the shot, the plan shows both" {
  set_time_limit(120s)
  expect_agreement_on_phone(Studio(:matinee, 7), 3)
}
