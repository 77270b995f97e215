import test_tabs { BrowserTab, css, open_tab }
import ./matinee_1
import ./plan_ruler { Ruler, measure_plan }
import ./playing { cut_to, load, pin, saved_in }
import ./rules/camera { Aim }
import ./rules/stage { Spot }
import ./rules/studio { Studio }

with test_tabs

// A pixel is a few centimeters, so this allows for one either way.
fn is_at(plan: Ruler, prop: Str, x: F64, y: F64) -> Bool {
  box = plan.tab.bounding_box(css("#plan"))
  handle = plan.tab.bounding_box("Move {prop}")
  (left, top) = plan.pixels(x, y)
  (handle.x + handle.width / 2.0 - box.x).is_near(left, 1.5)
    and (handle.y + handle.height / 2.0 - box.y).is_near(top, 1.5)
}

fn picture_on_d(tab: BrowserTab) -> Text { tab.name_of(css(".monitor:nth-child(4) canvas")) }

test "a dragged prop is drawn where it's dropped, and reaches the monitors at the next flash" {
  tab = open_tab("/")
  plan = measure_plan(tab, :matinee)
  tab.click("Flash the lights")
  before = "From the left, with heights: the red pole at 73%, Pip at 47%, the blue pole at 73%"
  expect picture_on_d(tab) == before
  plan.point_at(-120.0, 0.0)
  tab.pointer_down()
  plan.point_at(100.0, -290.0)
  tab.pointer_up()
  expect is_at(plan, "the red pole", 100.0, -290.0)
  color = plan.color_at(100.0, -290.0)
  expect (color.r, color.g, color.b) == (240, 64, 60)
  expect picture_on_d(tab) == before

  tab.click("Flash the lights")
  expect picture_on_d(tab)
    == "From the left, with heights: Pip at 47%, the red pole at 48%, the blue pole at 73%"

  tab.click("Show flash 1")
  expect picture_on_d(tab) == before and is_at(plan, "the red pole", -120.0, 0.0)
}

test "a prop stops at the edge of the stage, and short of another prop" {
  tab = open_tab("/")
  plan = measure_plan(tab, :matinee)
  plan.point_at(0.0, 0.0)
  tab.pointer_down()
  plan.point_at(0.0, 650.0)
  expect is_at(plan, "Pip", 0.0, 354.0)
  plan.point_at(120.0, 100.0)
  plan.point_at(120.0, 10.0)
  tab.pointer_up()
  expect is_at(plan, "Pip", 120.0, 100.0)
}

test "a touch that's interrupted puts the prop back" {
  tab = open_tab("/")
  plan = measure_plan(tab, :matinee)
  (x, y) = plan.pixels(0.0, 0.0)
  tab.finger_down(css("#plan"), x, y)
  tab.finger_move(css("#plan"), x, y + 60.0)
  expect not is_at(plan, "Pip", 0.0, 0.0)
  tab.cancel_touch()
  expect is_at(plan, "Pip", 0.0, 0.0)
}

test "a flash in the middle of a drag puts the prop back for good" {
  tab = open_tab("/?level=matinee&studio=2")
  plan = measure_plan(tab, :matinee)
  plan.point_at(0.0, 0.0)
  tab.pointer_down()
  plan.point_at(0.0, 200.0)
  expect is_at(plan, "Pip", 0.0, 200.0)
  tab.press("shift+f")
  expect is_at(plan, "Pip", 0.0, 0.0)
  tab.pointer_up()
  expect is_at(plan, "Pip", 0.0, 0.0)
  expect tab.texts(css("#flashes-left")) == ["4 left"] and saved_in(tab).moves == [:flash]
}

fn place_of(tab: BrowserTab, prop: Prop) -> Text? {
  tab.attribute("Move {prop.kind.label}", "aria-description")
}

test "on a phone, a finger on Pip drags Pip, and not the pole alongside" {
  tab = open_tab("/")
  tab.resize(360, 1000)
  load(tab, Studio(:evening, 1), [:place(:blue_pole, Spot { x: 70, y: 0 })])
  (pip, pole) = (place_of(tab, :mascot), place_of(tab, :blue_pole))
  (x, y) = measure_plan(tab, :evening).pixels(0.0, 0.0)
  tab.finger_down(css("#plan"), x, y)
  tab.finger_move(css("#plan"), x, y + 40.0)
  tab.finger_up()
  expect place_of(tab, :blue_pole) == pole and place_of(tab, :mascot) != pip
}

// The two stand as close as they may on the evening's plan, where the props are smallest.
test "a press on any prop takes that prop and no other, for the drag and for the arrow keys" {
  set_time_limit(120s)
  width = each(360, 1280)
  tab = open_tab("/")
  tab.resize(width, 1000)
  for prop in Prop.all {
    for neighbor in Prop.all.filter(it => it != prop) {
      beside = Spot { x: Int(prop.kind.radius) + neighbor.kind.radius + 10, y: 150 }
      load(tab, Studio(:evening, 1), [
        :place(prop, Spot { x: 0, y: 150 }),
        :place(neighbor, beside),
      ])
      before = Prop.all.map(it => place_of(tab, it))
      plan = measure_plan(tab, :evening)
      x = 0.8 * F64(prop.kind.radius)
      plan.point_at(x, 150.0)
      tab.pointer_down()
      plan.point_at(x, 280.0)
      tab.pointer_up()
      expect Prop.all.filter(it => place_of(tab, it) != before[Int(it)]) == [prop]
      expect tab.is_focused("Move {prop.kind.label}")
    }
  }
}

test "the arrow keys move a prop, until the flashes run out" {
  tab = open_tab("/")
  plan = measure_plan(tab, :matinee)
  tab.press_in("Move Pip", "right")
  for count in 1..=5 {
    tab.press_in("Move Pip", "up")
    expect is_at(plan, "Pip", 20.0, -20.0 * F64(count))
    tab.click("Flash the lights")
    expect tab.texts(css("#flashes-left")) == ["{5 - count} left"]
  }

  expect tab.is_disabled("Flash the lights") and not tab.is_visible("Move Pip")
}

test "flashing twice over the same layout costs one flash" {
  tab = open_tab("/")
  tab.double_click("Flash the lights")
  expect tab.texts(css("#flashes-left")) == ["4 left"]
  expect tab.is_visible("You have these frames already. Move something before you flash again.")
}

test "the plan draws the player's cameras and not the real ones" {
  tab = open_tab("/")
  plan = measure_plan(tab, :matinee)
  pin(tab, "A", 3, "Wide")
  tab.click("Monitor B")
  expect plan.is_lit(460.0, 0.0) and plan.redness(-460.0, 0.0) == 0
}

test "a prop that has been moved leaves a ghost where the monitors show it" {
  tab = open_tab("/")
  plan = measure_plan(tab, :matinee)
  tab.click("Flash the lights")
  for _ in 0..5 { tab.press_in("Move the red pole", "up") }
  expect plan.is_lit(-120.0, 0.0)
  tab.click("Flash the lights")
  expect plan.is_dark(-120.0, 0.0)
}

// From mount 24, a column at (-70, -40) shades (-87, 150).
test "in the evening, the scenery casts no shadows until the cut is made" {
  tab = open_tab("/?level=evening&studio=1")
  tab.set_frame_rate(2)
  for (monitor, mount, _) in matinee_1.answers { pin(tab, monitor, mount + 12, "Medium") }
  tab.click("Go live")
  tab.click("Start the show")
  tab.click("Mount 24")
  plan = measure_plan(tab, :evening)
  expect plan.is_lit(-87.0, 150.0)
  cut_to(tab, "I")
  expect plan.is_dark(-87.0, 150.0) and plan.is_lit(87.0, 150.0)
}

// From mount 6, a tight lens that's aimed left has (-300, 40) straight ahead. (0, -250) is behind
// Pip, who casts no shadow on Tour.
test "a pin's cone follows its aim, and stops at the edge of the stage" {
  aim = each(Aim.all)
  tab = open_tab("/")
  load(tab, Studio(:tour, 1), [:flash, :pin(0, 6), :set_lens(0, :tight), :set_aim(0, aim)])
  plan = measure_plan(tab, :tour)
  expect [(-330.0, 40.0), (0.0, -250.0), (330.0, 40.0)].map(((x, y)) => plan.is_lit(x, y))
    == Aim.all.map(it => it == aim)
  expect plan.is_dark(-410.0, -150.0) and plan.is_dark(410.0, -150.0)
}
