import test_tabs { BrowserTab, css, open_tab }
import ./matinee_1
import ./playing { perform }

with test_tabs

test "sound stays off after a reload" {
  tab = open_tab("/")
  expect tab.attribute("Sound", "aria-pressed") == "true"
  tab.click("Sound")
  tab.reload()
  expect tab.attribute("Sound", "aria-pressed") == "false"
}

test "every stage of the game fits a phone, with its main button in reach" {
  set_time_limit(120s)
  tab = open_tab("/")
  tab.set_frame_rate(2)
  tab.resize(360, 740)
  expect fits_phone(tab)
  for _ in 0..5 {
    tab.press_in("Move Pip", "up")
    tab.click("Flash the lights")
  }

  expect fits_phone(tab)
  matinee_1.go_live(tab)
  expect fits_phone(tab)
  perform(tab, ["A", "A", "A", "A", "A", "A", "A", "A"])
  expect fits_phone(tab)
}

fn fits_phone(tab: BrowserTab) -> Bool {
  button = tab.bounding_box(css(".show-button"))
  not tab.overflows_horizontally(css("html")) and button.y + button.height <= 740.0
}

test "pressing things at random breaks nothing on Tour" {
  set_time_limit(120s)
  tab = open_tab("/?level=tour&studio=417")
  tab.set_frame_rate(2)
  tab.click("Flash the lights")
  tab.run_random_steps(80)
}

test "pressing things at random breaks nothing, before or during the show" {
  set_time_limit(120s)
  tab = open_tab("/")
  tab.set_frame_rate(2)
  tab.run_random_steps(80)
  tab.close()

  live_tab = open_tab("/", browser: "another")
  live_tab.set_frame_rate(2)
  matinee_1.go_live(live_tab)
  live_tab.run_random_steps(80)
}
