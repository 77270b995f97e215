// The proofs stop short of the views. This plays the same moves in two studios, and compares the
// pages.
import math { tau }
import test_tabs { BrowserTab, css, open_tab }
import ./matinee_1
import ./plan_ruler { measure_plan }
import ./playing { pin, saved_in }

with test_tabs

// All that the page says or marks, apart from the studio's number and what the cameras see.
fn words_and_marks(tab: BrowserTab) -> List<Text> {
  var seen = tab.screen().lines().map(line => Text(line))
  seen.retain(line => not line.contains("· Studio") and not line.starts_with("(From the left"))
  seen.retain(line => not line.starts_with("(An empty stage"))
  for position in 1..=12 {
    mount = "Mount {position}"
    monitor = tab.attribute(css(".monitor:nth-child({position})"), "aria-description") else ""
    seen.push(monitor.cut_text(" From the left").0.replace(" An empty stage.", ""))
    seen.extend(["class", "aria-description"].map(name => tab.attribute(mount, name) else ""))
  }

  for tone in ["neutral", "good", "close", "askew", "bad"] {
    seen.extend(tab.texts(css(".tone-{tone}")))
  }

  seen
}

// The plan's color at three places on the way from each mount to the middle of the stage. One is in
// front of the inner ring, where a camera's stub is.
fn plan_colors(tab: BrowserTab) -> List<Int> {
  level = saved_in(tab).level
  plan = measure_plan(tab, level)
  radii = if level == :matinee { [460.0, 300.0, 170.0] } else { [690.0, 450.0, 255.0] }
  radii.flat_map(radius => List.filled_by(12, hour => {
    angle = tau * F64(hour) / 12.0
    plan.redness(radius * angle.sin(), radius * angle.cos())
  }))
}

fn expect_alike_after(tabs: [BrowserTab], steps: fn(BrowserTab)) {
  for tab in tabs { steps(tab) }
  expect words_and_marks(tabs[0]) == words_and_marks(tabs[1])
  expect plan_colors(tabs[0]) == plan_colors(tabs[1])
}

// In both studios, A is on mount 10 and isn't wide, and B is on 7 and tight. C is on 1 in the first
// and on 8 in the other.
fn two_studios() -> List<BrowserTab> {
  [1, 778].map(number => open_tab("/?level=matinee&studio={number}", browser: "studio {number}"))
}

fn check_three_pins(tab: BrowserTab) {
  pin(tab, "A", 10, "Wide")
  pin(tab, "B", 7, "Tight")
  pin(tab, "C", 4, "Wide")
  tab.click("Check the pins")
}

test "two studios look alike until a check tells them apart" {
  set_time_limit(120s)
  tabs = two_studios()
  expect_alike_after(tabs, tab => {
    tab.click("Flash the lights")
    tab.hover("Mount 10")
  })

  expect_alike_after(tabs, tab => check_three_pins(tab))
  expect tabs[1].texts(css(".mount.tone-bad b, .mount.tone-good b, .mount.tone-close b"))
    == ["C", "B", "A"]
  expect_alike_after(tabs, tab => tab.click("Check the pins"))
  expect tabs[1].is_visible("There's no new pin to check.")
  expect_alike_after(tabs, tab => pin(tab, "A", 10, "Medium"))
  expect_alike_after(tabs, tab => pin(tab, "C", 1, "Wide"))

  for tab in tabs { tab.click("Check the pins") }
  expect words_and_marks(tabs[0]) != words_and_marks(tabs[1])
}

test "twelve right pins look like a guess, even once the show has started" {
  set_time_limit(120s)
  tabs = two_studios()
  expect_alike_after(tabs, tab => matinee_1.pin_all(tab))
  expect_alike_after(tabs, tab => tab.click("Go live"))

  // From here on the plans differ, since each has its own scenery and marks.
  for tab in tabs { tab.click("Start the show") }
  expect tabs[0].is_visible("Cue 1 of 8") and words_and_marks(tabs[0]) == words_and_marks(tabs[1])
}

// A is on mount 6 and tight in both, and is aimed left in the first and right in the other.
test "two Tour studios look alike until a check tells their aims apart" {
  set_time_limit(120s)
  tabs = [270, 102].map(number => open_tab("/?level=tour&studio={number}", browser: "{number}"))
  expect_alike_after(tabs, tab => tab.click("Flash the lights"))
  expect_alike_after(tabs, tab => pin(tab, "A", 6, "Tight"))
  expect_alike_after(tabs, tab => tab.click("Check the pins"))
  expect tabs[1].is_visible("Right mount, wrong aim")
  for aim in ["Right", "Left"] {
    expect_alike_after(tabs, tab => tab.click(aim))
    expect tabs[0].attribute(css(".pointer"), "style")
      == tabs[1].attribute(css(".pointer"), "style")
  }

  for tab in tabs { tab.click("Check the pins") }
  expect tabs.map(tab => tab.texts(css(".standing"))[0]) == ["Confirmed", "Right mount, wrong aim"]
}
