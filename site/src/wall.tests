import test_tabs { BrowserTab, TestColor, css, open_tab }
import ./matinee_1
import ./pinhole { floor_under }
import ./playing { cut_to, load, pin_aimed }
import ./rules/studio { Studio }

with test_tabs

test "the monitors have no picture until the lights flash" {
  tab = open_tab("/")
  expect tab.count(css(".wall canvas[aria-label='No picture']")) == 12
  tab.click("Flash the lights")
  expect tab.count(css(".wall canvas[aria-label^='From the left']")) == 12
}

// The color at a point of a monitor, in the frame's own coordinates.
fn pixel_on(tab: BrowserTab, position: Int, x: F64, y: F64) -> TestColor {
  target = css(".monitor:nth-child({position}) canvas")
  box = tab.bounding_box(target)
  tab.color_at(target, (x / 1600.0 + 0.5) * box.width, (y / 1200.0 + 0.5) * box.height)
}

fn color_on(tab: BrowserTab, position: Int, x: F64, y: F64) -> Text {
  color = pixel_on(tab, position, x, y)
  match (color.r > 190, color.g > 120, color.b > 190) {
    (true, false, false) => "red"
    (true, true, false) => "yellow"
    (true, true, true) => "white"
    (false, _, true) => "blue"
    else => "dark"
  }
}

// In the first studio, D is on mount 6 with a medium lens. H is on 9 and L on 3, in line with the
// props.
test "a monitor shows the props where its camera sees them, with the nearer in front" {
  tab = open_tab("/")
  tab.click("Flash the lights")
  expect [-424.0, -200.0, 0.0, 424.0].map(x => color_on(tab, 4, x, 100.0))
    == ["red", "dark", "yellow", "blue"]
  expect color_on(tab, 4, -424.0, 190.0) == "white"
  expect color_on(tab, 8, 0.0, 150.0) == "red" and color_on(tab, 8, 55.0, 80.0) == "yellow"
  expect color_on(tab, 12, 0.0, 0.0) == "blue"
}

test "a picture's words leave out a pole that's hidden behind the other" {
  tab = open_tab("/")
  tab.click("Flash the lights")
  expect tab.name_of(css(".monitor:nth-child(12) canvas"))
    == "From the left, with heights: Pip at 70%, the blue pole at 140%"
}

test "Pip faces the right way, and the stage ends where it should" {
  tab = open_tab("/")
  tab.click("Flash the lights")

  // From mount 3 the bill points left, and from mount 9 it points right.
  expect color_on(tab, 12, -200.0, -130.0) == "yellow"
    and color_on(tab, 12, 200.0, -130.0) == "dark"
  expect color_on(tab, 8, 85.0, -58.0) == "yellow" and color_on(tab, 8, -85.0, -58.0) == "dark"

  // The back of the stage is 960 cm from mount 6, which puts it at row 23.
  expect pixel_on(tab, 4, 230.0, 0.0).r < 45 and pixel_on(tab, 4, 230.0, 65.0).r > 60
}

// C is on mount 1 with a wide lens, and has everything in its frame.
test "a live picture has all of the scenery" {
  tab = open_tab("/")
  tab.set_frame_rate(2)
  matinee_1.go_live(tab)
  cut_to(tab, "C")
  expect tab.name_of(css(".monitor:nth-child(3) canvas"))
    == "From the left, with heights: a column at 53%, a column at 113%, the blue pole at 35%, "
      + "a column at 37%, the red pole at 54%, Pip at 31%"
}

// The backdrop's red is under 45, and the floor's is over 55. Points near the stage's edge, and any
// monitor that has a prop, are left out.
test "a monitor that shows no prop still shows the floor, just where its camera sees it" {
  set_time_limit(120s)
  studio = Studio(:tour, each(270, 417))
  tab = open_tab("/")
  load(tab, studio, [:flash])
  var empty_count = 0
  for monitor, camera in studio.rig.cameras {
    if tab.name_of(css(".monitor:nth-child({monitor + 1}) canvas")) != "An empty stage" { continue }
    empty_count += 1
    var floor_count = 0
    for x in [-700.0, -450.0, -150.0, 150.0, 450.0, 700.0] {
      for y in [-300.0, -100.0, 100.0, 250.0, 400.0, 550.0] {
        radius = floor_under(camera, x, y) else 9999.0
        if radius.is_near(400.0, 25.0) { continue }
        expect (pixel_on(tab, monitor + 1, x, y).r > 50) == (radius < 400.0)
        if radius < 400.0 { floor_count += 1 }
      }
    }

    expect floor_count >= 3
  }

  expect empty_count >= 4
}

// With mount 24, Medium and Middle, this is the longest label that there is.
test "on a phone, a Tour label has the check's mark just before the mount, and all of it shows" {
  (width, mount, aim) = each((375, 4, "Right"), (375, 24, "Middle"), (320, 24, "Middle"))
  tab = open_tab("/?level=tour&studio=417")
  pin_aimed(tab, "A", mount, "Medium", aim)
  tab.click("Check the pins")
  tab.resize(width, 667)
  expect tab.texts(css(".tag, .standing")) == ["{mount} Medium {aim}", "Wrong mount"]

  boxes = ["svg", ".place", ".aim", ".letter", ".strip"].map(
    part => tab.bounding_box(css(".monitor:nth-child(1) {part}"))
  )
  [cross, number, second_line, initial, strip] = boxes else panic("a part is missing")
  expect (cross.y + cross.height / 2.0).is_near(number.y + number.height / 2.0, 1.0)
  expect 0.0 <= number.x - (cross.x + cross.width) <= 4.0
  expect second_line.y >= cross.y + cross.height
  for part in [cross, number, second_line] {
    expect initial.x + initial.width <= part.x and part.x + part.width <= strip.x + strip.width
  }

  expect strip.height.is_near(tab.bounding_box(css(".monitor:nth-child(12) .strip")).height, 0.5)
}
