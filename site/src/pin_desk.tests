import test_tabs { BrowserTab, css, open_tab }
import ./playing { pin }

with test_tabs

fn desk_picture(tab: BrowserTab, position: Int) -> Text {
  tab.name_of(css(".desk figure:nth-child({position}) canvas"))
}

test "the sketch follows the guess, and matches the monitor when that's right" {
  tab = open_tab("/")
  tab.click("Flash the lights")
  tab.hover("Mount 6")
  expect tab.texts(css("figcaption")) == ["Monitor A", "Sketch from mount 6, medium"]
  expect tab.is_visible("Where is A?")
  pin(tab, "A", 10, "Wide")
  expect tab.is_visible("A is on mount 10") and tab.texts(css(".tag")) == ["10 Wide"]
  expect desk_picture(tab, 1) != desk_picture(tab, 2)
  tab.click("Medium")
  expect desk_picture(tab, 1) == desk_picture(tab, 2)
}

test "a check tells a wrong lens from a wrong mount, and Next goes to what needs work" {
  tab = open_tab("/")
  pin(tab, "C", 2, "Wide")
  pin(tab, "B", 7, "Wide")
  pin(tab, "A", 10, "Medium")
  expect tab.texts(css(".standing")) == ["Not checked"]
  tab.double_click("Check the pins")
  expect tab.texts(css("#checks-left")) == ["2 left"]
  expect tab.texts(css(".standing")) == ["Confirmed"]
  expect tab.is_disabled("Unpin") and tab.is_disabled("Wide")
  tab.click("Next monitor")
  expect tab.texts(css(".standing")) == ["Right mount, wrong lens"]
  tab.click("Tight")
  tab.click("Monitor A")
  tab.click("Next monitor")
  expect tab.is_visible("C is on mount 2") and tab.texts(css(".standing")) == ["Wrong mount"]
}

test "a press on a pin selects it, unless the selected monitor needs a mount" {
  tab = open_tab("/")
  pin(tab, "A", 1, "Wide")
  pin(tab, "B", 2, "Tight")
  tab.click("Mount 1")
  expect tab.is_visible("A is on mount 1") and tab.texts(css(".mount b")) == ["A", "B"]
  tab.click("Unpin")
  tab.click("Mount 2")
  expect tab.texts(css(".mount b")) == ["A"] and tab.texts(css(".tag")) == ["2 Wide"]
}

// Mount 3 is 560 cm to the right of the middle, on a plan that's 1344 cm across.
fn is_lit(tab: BrowserTab, x: F64, y: F64) -> Bool {
  size = tab.bounding_box(css("#plan")).width
  tab.color_at(css("#plan canvas"), (x / 1344.0 + 0.5) * size, (y / 1344.0 + 0.5) * size).r > 80
}

test "the plan lights the floor that a pin would see" {
  tab = open_tab("/")
  pin(tab, "A", 3, "Medium")
  expect is_lit(tab, 0.0, 215.0) and not is_lit(tab, 0.0, 245.0)
  expect is_lit(tab, 140.0, 80.0) and not is_lit(tab, 175.0, 20.0)
  expect not is_lit(tab, -250.0, 40.0)
  tab.click("Tight")
  expect is_lit(tab, 0.0, -140.0) and not is_lit(tab, 0.0, -165.0)
}
