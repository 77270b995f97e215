import test_tabs { BrowserTab, css, open_tab }

with test_tabs

// The colors of a picture's bar at its left tip, its middle and its right tip. A picture is 400 cm
// across.
fn bar_colors(tab: BrowserTab, position: Int) -> Text {
  target = css(".bars figure:nth-child({position}) canvas")
  size = tab.bounding_box(target).width
  colors = [-65.0, 0.0, 65.0].map(x => {
    color = tab.color_at(target, (x / 400.0 + 0.5) * size, size / 2.0)
    match (color.r, color.g, color.b) {
      (255, 216, 61) => "yellow"
      (0, 0, 0) => "black"
      else => "something else"
    }
  })

  colors.join(" ")
}

test "the help has a picture of a clean shot's bar, and of each way to miss" {
  tab = open_tab("/")
  tab.resize(360, 740)
  tab.click("How to play")
  expect tab.texts(css(".bars figcaption")) == [
    "All yellow: a clean shot",
    "A wing is outside the frame",
    "Too near to show the feet",
    "Scenery is in front",
  ]
  expect [1, 2, 3, 4].map(position => bar_colors(tab, position))
    == ["yellow yellow yellow", "yellow yellow black", "black black black", "yellow yellow black"]
  expect not tab.overflows_horizontally(css(".help"))
}

test "on Tour, the help shows one mount's three aims, and lists their keys" {
  tab = open_tab("/?level=tour&studio=1")
  tab.resize(375, 667)
  tab.click("How to play")
  expect tab.texts(css(".aims figcaption"))
    == ["Mount 6, wide, left", "Mount 6, wide, middle", "Mount 6, wide, right"]
  expect [1, 2, 3].map(it => tab.name_of(css(".aims figure:nth-child({it}) canvas"))) == [
    "From the left, with heights: the red pole at 72%, Pip at 36%",
    "From the left, with heights: the red pole at 68%, Pip at 31%, the blue pole at 36%",
    "From the left, with heights: Pip at 36%, the blue pole at 38%",
  ]
  expect tab.is_visible("Aim left") and not tab.overflows_horizontally(css(".help"))
}

test "on another level, the help says nothing of aims" {
  tab = open_tab("/?level={each("matinee", "evening", "premiere")}&studio=2")
  tab.click("How to play")
  expect tab.is_visible("Wide lens") and not tab.screen().lower_ascii().contains("aim")
}

test "the help lists Undo and its key, on every level" {
  tab = open_tab("/?level={each("matinee", "evening", "premiere", "tour")}&studio=2")
  tab.click("How to play")
  expect tab.has_text(css(".help ol"), "Undo takes back your changes to the pins")
  expect tab.texts(css(".help dl > *")).join(" ").contains("Undo Z")
}
