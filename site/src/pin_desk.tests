import test_tabs { BrowserTab, css, open_blank_tab, open_tab }
import ./plan_ruler { measure_plan }
import ./playing { load, pin, pin_aimed, put, selected }
import ./rules/stage { Spot }
import ./rules/studio { Studio }

with test_tabs

fn desk_picture(tab: BrowserTab, position: Int) -> Text {
  tab.name_of(css(".desk figure:nth-child({position}) canvas"))
}

test "the sketch follows the guess, and matches the monitor when that's right" {
  tab = open_tab("/")
  tab.click("Flash the lights")
  tab.hover("Mount 6")
  expect tab.texts(css("figcaption")) == ["Monitor A", "Sketch from mount 6, medium"]
  expect tab.is_visible("Where is A?")
  pin(tab, "A", 10, "Wide")
  expect tab.is_visible("A is on mount 10") and tab.texts(css(".tag")) == ["10 Wide"]
  expect desk_picture(tab, 1) != desk_picture(tab, 2)
  tab.click("Medium")
  expect desk_picture(tab, 1) == desk_picture(tab, 2)
}

test "a check tells a wrong lens from a wrong mount, and Next goes to what needs work" {
  tab = open_tab("/")
  pin(tab, "C", 2, "Wide")
  pin(tab, "B", 7, "Wide")
  pin(tab, "A", 10, "Medium")
  expect tab.texts(css(".standing")) == ["Not checked"]
  tab.double_click("Check the pins")
  expect tab.texts(css("#checks-left")) == ["2 left"]
  expect tab.texts(css(".standing")) == ["Confirmed"]
  expect tab.is_disabled("Unpin") and tab.is_disabled("Wide")
  tab.click("Next monitor")
  expect tab.texts(css(".standing")) == ["Right mount, wrong lens"]
  tab.click("Tight")
  tab.click("Monitor A")
  tab.click("Next monitor")
  expect tab.is_visible("C is on mount 2") and tab.texts(css(".standing")) == ["Wrong mount"]
}

// A is really on mount 7, and wide.
test "a confirmed pin's sketch doesn't follow the pointer, and N goes round from L to A" {
  tab = open_tab("/?level=matinee&studio=2")
  tab.click("Flash the lights")
  pin(tab, "A", 7, "Wide")
  tab.hover("Mount 3")
  expect tab.texts(css("figcaption"))[1] == "Sketch from mount 3, wide"
  tab.click("Check the pins")
  tab.hover("Mount 3")
  expect tab.texts(css("figcaption"))[1] == "Sketch from mount 7, wide"

  mounts = [1, 2, 3, 4, 5, 6, 8, 9, 10, 11, 12]
  for index, monitor in ["B", "C", "D", "E", "F", "G", "H", "I", "J", "K", "L"] {
    put(tab, monitor, mounts[index])
  }

  expect selected(tab) == "L"
  tab.press("n")
  expect selected(tab) == "A"
}

test "a press on a pin selects it, unless the selected monitor needs a mount" {
  tab = open_tab("/")
  pin(tab, "A", 1, "Wide")
  pin(tab, "B", 2, "Tight")
  tab.click("Mount 1")
  expect tab.is_visible("A is on mount 1") and tab.texts(css(".mount b")) == ["A", "B"]
  tab.click("Unpin")
  tab.click("Mount 2")
  expect tab.texts(css(".mount b")) == ["A"] and tab.texts(css(".tag")) == ["2 Wide"]
}

// Mount 3 is 560 cm to the right of the middle.
test "the plan lights the floor that a pin would see" {
  tab = open_tab("/")
  plan = measure_plan(tab, :matinee)
  pin(tab, "A", 3, "Medium")
  expect plan.is_lit(0.0, 215.0) and not plan.is_lit(0.0, 245.0)
  expect plan.is_lit(140.0, 80.0) and not plan.is_lit(175.0, 20.0)
  expect not plan.is_lit(-250.0, 40.0)
  tab.click("Tight")
  expect plan.is_lit(0.0, -140.0) and not plan.is_lit(0.0, -165.0)
}

// In this studio, A is on mount 6, tight, and aimed left.
const tour_270 = "/?level=tour&studio=270"

fn sketch_with(tab: BrowserTab, lens: Str, aim: Str) -> Text {
  tab.click(lens)
  tab.click(aim)
  desk_picture(tab, 2).replace("From the left, with heights: ", "")
}

test "on Tour, the sketch follows the aim, and finds Pip once Pip is moved into its way" {
  tab = open_tab(tour_270)
  tab.click("Flash the lights")
  tab.click("Mount 6")
  expect sketch_with(tab, "Tight", "Middle")
    == "the red pole at 110%, Pip at 70%, the blue pole at 110%"
  expect sketch_with(tab, "Tight", "Left") == "An empty stage"
  expect sketch_with(tab, "Tight", "Right") == "An empty stage"
  expect sketch_with(tab, "Wide", "Left") == "the red pole at 50%, Pip at 36%"

  load(tab, Studio(:tour, 270), [
    :flash,
    :place(:mascot, Spot { x: -300, y: 40 }),
    :flash,
    :pin(0, 6),
  ])
  expect sketch_with(tab, "Tight", "Middle") == "the red pole at 110%, the blue pole at 110%"
  expect sketch_with(tab, "Tight", "Right") == "An empty stage"
  expect sketch_with(tab, "Tight", "Left") == "Pip at 65%"
  expect desk_picture(tab, 1) == desk_picture(tab, 2)
}

test "a pin's aim starts at Middle, stays through a move or a lift, and is shown and spoken" {
  tab = open_tab(tour_270)
  tab.click("Flash the lights")
  tab.click("Mount 3")
  expect tab.texts(css("[aria-label='Aim'] [aria-pressed='true']")) == ["Middle"]
  tab.click("Right")
  tab.click("Mount 4")
  tab.click("Unpin")
  tab.hover("Mount 18")
  expect tab.texts(css("figcaption"))[1] == "Sketch from mount 18, medium, right"
  tab.click("Mount 18")
  expect tab.texts(css(".tag")) == ["18 Medium Right"]
  expect tab.texts(css("[aria-label='Aim'] [aria-pressed='true']")) == ["Right"]
  expect tab.attribute("Mount 18", "aria-description") == "Monitor A. Not checked. Aimed right."
  expect tab.attribute("Monitor A", "aria-description")
    == "Not checked. Aimed right. An empty stage."

  // The arrow starts out pointing down the plan, so this is up, and 30 degrees to the right.
  expect tab.attribute(css(".pointer"), "style") == "rotate: {360 + 180 + 30}deg;"
}

test "a check tells a wrong aim, remembers it, and locks a right one" {
  tab = open_tab(tour_270)
  pin(tab, "A", 6, "Tight")
  tab.click("Check the pins")
  expect tab.texts(css(".standing")) == ["Right mount, wrong aim"]
  tab.click("Monitor L")
  tab.click("Next monitor")
  tab.click("Left")
  expect tab.texts(css(".standing")) == ["Right mount, setting not checked"]
  tab.click("Middle")
  expect tab.texts(css(".standing, #checks-left")) == ["Right mount, wrong aim", "1 left"]
  tab.click("Left")
  tab.click("Check the pins")
  expect tab.texts(css(".standing")) == ["Confirmed"] and tab.is_disabled("Right")
  tab.press("6")
  expect tab.is_visible("That pin is confirmed, so it stays where it is.")
  expect tab.texts(css(".tag")) == ["6 Tight Left"]
}

test "a check on Tour speaks of the lens and the aim only if the mount is right" {
  (mount, lens, aim, answer) = each(
    (6, "Wide", "Left", "Right mount, wrong lens"),
    (6, "Wide", "Right", "Right mount, wrong lens and aim"),
    (18, "Tight", "Left", "Wrong mount"),
  )
  tab = open_tab(tour_270)
  pin_aimed(tab, "A", mount, lens, aim)
  tab.click("Check the pins")
  expect tab.texts(css(".standing")) == [answer]
}

test "another level has no aim to set or show, and still says that a lens isn't checked" {
  tab = open_tab("/")
  tab.click("Flash the lights")
  pin(tab, "A", 10, "Wide")
  tab.click("Check the pins")
  tab.click("Tight")
  expect tab.texts(css(".standing")) == ["Right mount, lens not checked"]
  expect tab.count(css("[aria-label='Aim'], .aim, .pointer")) == 0
}

test "on a phone, a finger sets the aim with buttons that are large enough" {
  tab = open_blank_tab()
  tab.add_touch_screen()
  tab.visit(tour_270)
  tab.resize(375, 812)
  tab.tap("Mount 6")
  for aim in ["Left", "Right", "Middle"] {
    tab.tap(aim)
    expect tab.texts(css(".tag")) == ["6 Medium {aim}"]
    expect tab.bounding_box(aim).width >= 44.0 and tab.bounding_box(aim).height >= 40.0
  }

  expect not tab.overflows_horizontally(css(".desk"))
}

// A has the longest label that there is, and B has the longest standing. C is at the plan's edge.
test "Tour's labels fit their monitors, and its desk fits a laptop's window" {
  (width, height) = each((360, 740), (375, 667), (1070, 690), (1280, 720), (1366, 657), (1440, 800))
  tab = open_tab("/")
  tab.resize(width, height)
  load(tab, Studio(:tour, 270), [
    :flash, :pin(0, 24), :pin(1, 4), :set_aim(1, :left), :check, :pin(2, 15), :set_aim(2, :left),
  ])
  strips = [1, 12].map(it => tab.bounding_box(css(".monitor:nth-child({it}) .strip")))
  expect tab.texts(css(".tag"))[0] == "24 Medium Middle"
  expect strips[0].height.is_near(strips[1].height, 0.5)
  expect not tab.overflows_horizontally(css(".monitor:nth-child(1) .strip"))

  tab.click("Monitor B")
  expect tab.is_visible("Right mount, wrong lens and aim")
  expect not tab.overflows_horizontally(css("html"))
    and not tab.overflows_horizontally(css(".desk"))
  if width > 860 { expect tab.bounding_box(css(".app")).height <= F64(height) }
}
