import test_tabs { BrowserTab, css, open_tab }
import ./playing { go_live, perform }

with test_tabs

test "the monitors have no picture until the lights flash" {
  tab = open_tab("/")
  expect tab.count(css(".wall canvas[aria-label='No picture']")) == 12
  tab.click("Flash the lights")
  expect tab.count(css(".wall canvas[aria-label^='From the left']")) == 12
}

// The color at a point of a monitor, in the frame's own coordinates.
fn color_on(tab: BrowserTab, position: Int, x: F64, y: F64) -> Text {
  target = css(".monitor:nth-child({position}) canvas")
  box = tab.bounding_box(target)
  color = tab.color_at(target, (x / 1600.0 + 0.5) * box.width, (y / 1200.0 + 0.5) * box.height)
  match (color.r > 190, color.g > 120, color.b > 190) {
    (true, false, false) => "red"
    (true, true, false) => "yellow"
    (true, true, true) => "white"
    (false, _, true) => "blue"
    else => "dark"
  }
}

// In the first studio, D is on mount 6 with a medium lens. H is on 9 and L on 3, in line with the
// props.
test "a monitor shows the props where its camera sees them, with the nearer in front" {
  tab = open_tab("/")
  tab.click("Flash the lights")
  expect [-424.0, -200.0, 0.0, 424.0].map(x => color_on(tab, 4, x, 100.0))
    == ["red", "dark", "yellow", "blue"]
  expect color_on(tab, 4, -424.0, 190.0) == "white"
  expect color_on(tab, 8, 0.0, 150.0) == "red" and color_on(tab, 8, 55.0, 80.0) == "yellow"
  expect color_on(tab, 12, 0.0, 0.0) == "blue"
}

test "sound stays off after a reload" {
  tab = open_tab("/")
  expect tab.attribute("Sound", "aria-pressed") == "true"
  tab.click("Sound")
  tab.reload()
  expect tab.attribute("Sound", "aria-pressed") == "false"
}

test "every stage of the game fits a phone, with its main button in reach" {
  set_time_limit(120s)
  tab = open_tab("/")
  tab.set_frame_rate(2)
  tab.resize(360, 740)
  expect fits_phone(tab)
  for _ in 0..5 {
    tab.press_in("Move Pip", "up")
    tab.click("Flash the lights")
  }

  expect fits_phone(tab)
  go_live(tab)
  expect fits_phone(tab)
  perform(tab, ["A", "A", "A", "A", "A", "A", "A", "A"])
  expect fits_phone(tab)
}

fn fits_phone(tab: BrowserTab) -> Bool {
  button = tab.bounding_box(css(".show-button"))
  not tab.overflows_horizontally(css("html")) and button.y + button.height <= 740.0
}

test "pressing things at random breaks nothing, before or during the show" {
  set_time_limit(120s)
  tab = open_tab("/")
  tab.set_frame_rate(2)
  tab.run_random_steps(80)
  tab.close()

  live_tab = open_tab("/", browser: "another")
  live_tab.set_frame_rate(2)
  go_live(live_tab)
  live_tab.run_random_steps(80)
}
