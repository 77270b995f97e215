import test_tabs { BrowserTab, css, open_blank_tab, open_tab, wait }
import ./matinee_1
import ./playing { load, pin, pin_aimed, put, selected, spent_flashes }
import ./rules/level { Level }
import ./rules/studio { Studio }

with test_tabs

const matinee_2 = "/?level=matinee&studio=2"
const tour_417 = "/?level=tour&studio=417"

// Each monitor that's on the plan, with its label.
fn labels(tab: BrowserTab) -> List<Text> {
  tab.texts(css(".monitor:has(.tag) :is(.letter, .tag)")).chunks(2).map(it => it.join(" "))
}

fn after_undo(tab: BrowserTab) -> List<Text> {
  tab.click("Undo")
  labels(tab)
}

test "Undo takes back a move, a lens and a pin in turn, and then Z changes nothing" {
  tab = open_tab(matinee_2)
  expect tab.is_disabled("Undo")
  pin(tab, "A", 7, "Wide")
  tab.click("Mount 3")
  expect after_undo(tab) == ["A 7 Wide"]
  expect after_undo(tab) == ["A 7 Medium"]
  expect after_undo(tab) == [] and tab.is_disabled("Undo")

  // The keys still work, though the button was disabled while it had the focus.
  tab.press("e")
  before = (tab.screen(), tab.stored(:local, "game"))
  tab.press("z")
  expect (tab.screen(), tab.stored(:local, "game")) == before and selected(tab) == "E"
}

test "one Z puts back a pin that was knocked off, and selects the one that did it" {
  tab = open_tab(tour_417)
  pin_aimed(tab, "A", 4, "Tight", "Right")
  put(tab, "B", 4)
  expect labels(tab) == ["B 4 Medium Middle"]
  tab.click("Monitor E")
  tab.press("z")
  expect labels(tab) == ["A 4 Tight Right"] and selected(tab) == "B"
}

test "a press that alters nothing isn't a change, and nor is selecting, but Unpin is" {
  tab = open_tab(tour_417)
  put(tab, "C", 7)
  for control in ["Left", "Left", "Left", "Monitor D", "Monitor C"] { tab.click(control) }
  expect after_undo(tab) == ["C 7 Medium Middle"]
  tab.click("Unpin")
  expect after_undo(tab) == ["C 7 Medium Middle"]
}

test "a change that's undone stays undone" {
  tab = open_tab(matinee_2)
  put(tab, "A", 7)
  put(tab, "B", 10)
  tab.click("Undo")
  put(tab, "C", 8)
  expect after_undo(tab) == ["A 7 Medium"]
  expect after_undo(tab) == [] and tab.is_disabled("Undo")
}

fn frames(tab: BrowserTab) -> List<Text> {
  List.filled_by(12, i => tab.name_of(css(".monitor:nth-child({i + 1}) canvas")))
}

test "Undo leaves a moved prop and a flash as they are" {
  tab = open_tab("/?level=evening&studio=52")
  put(tab, "A", 1)
  start = tab.attribute("Move Pip", "aria-description")
  tab.drag("Move Pip", "Mount 6")
  tab.click("Flash the lights")
  (dragged, flashed) = (tab.attribute("Move Pip", "aria-description"), frames(tab))
  expect dragged != start and not flashed.has("No picture")
  expect after_undo(tab) == []
  expect tab.attribute("Move Pip", "aria-description") == dragged and frames(tab) == flashed
  expect tab.texts(css("#flashes-left")) == ["3 left"]
}

test "Undo leaves a check spent, and its answer known" {
  tab = open_tab(tour_417)
  status = css(".standing, #checks-left")
  put(tab, "A", 4)
  tab.click("Check the pins")
  expect tab.texts(status) == ["Wrong mount", "1 left"]
  tab.click("Mount 15")
  expect tab.texts(status) == ["Not checked", "1 left"]
  expect after_undo(tab) == ["A 4 Medium Middle"] and tab.texts(status) == ["Wrong mount", "1 left"]
  expect after_undo(tab) == [] and tab.texts(css("#checks-left")) == ["1 left"]
  tab.click("Mount 4")
  expect tab.texts(status) == ["Wrong mount", "1 left"]
}

test "a reload keeps the changes that are still to undo" {
  tab = open_tab(matinee_2)
  for (monitor, mount) in [("A", 7), ("B", 10), ("C", 8)] { put(tab, monitor, mount) }
  tab.click("Undo")
  tab.reload()
  expect labels(tab) == ["A 7 Medium", "B 10 Medium"]
  expect after_undo(tab) == ["A 7 Medium"] and selected(tab) == "B"
}

test "Undo passes over a confirmed pin and a refused press, and is disabled once only they are left" {
  tab = open_tab(matinee_2)
  put(tab, "B", 1)
  pin(tab, "A", 7, "Wide")
  tab.click("Check the pins")
  tab.press("3")
  expect tab.is_visible("That pin is confirmed, so it stays where it is.")
  expect after_undo(tab) == ["A 7 Wide"] and selected(tab) == "B" and tab.is_disabled("Undo")
}

// A is really on mount 7 and wide, and B on 10 and wide.
fn confirm_a(tab: BrowserTab) {
  pin(tab, "A", 7, "Wide")
  tab.click("Check the pins")
}

fn expect_nothing_to_undo(tab: BrowserTab, shown: List<Text>) {
  expect tab.is_disabled("Undo")
  tab.press("z")
  expect labels(tab) == shown
}

test "Undo leaves a pin alone once a confirmed pin has the mount that it came from" {
  tab = open_tab(matinee_2)
  for mount in [7, 10] { put(tab, "B", mount) }
  confirm_a(tab)
  expect_nothing_to_undo(tab, ["A 7 Wide", "B 10 Medium"])
}

test "Undo leaves a pin alone once the one that it knocked off is confirmed" {
  tab = open_tab(matinee_2)
  put(tab, "B", 3)
  tab.click("Unpin")
  for monitor in ["A", "B"] { put(tab, monitor, 4) }
  confirm_a(tab)
  expect_nothing_to_undo(tab, ["A 7 Wide", "B 4 Medium"])
}

test "a pin that Undo has passed over stays put, while other pins' changes and its later ones go back" {
  tab = open_tab(matinee_2)
  for (monitor, mount) in [("B", 7), ("C", 5), ("B", 10)] { put(tab, monitor, mount) }
  confirm_a(tab)
  left: List<Text> = ["A 7 Wide", "B 10 Medium"]
  expect after_undo(tab) == left
  expect_nothing_to_undo(tab, left)
  tab.reload()
  expect_nothing_to_undo(tab, left)
  tab.click("Monitor B")
  tab.click("Wide")
  expect after_undo(tab) == left
  expect_nothing_to_undo(tab, left)
}

test "Undo ends with the start of the show, and a new show has nothing to undo" {
  tab = open_tab("/")
  tab.set_frame_rate(2)
  tab.click("Mount 1")
  tab.click("New show")
  tab.type("Studio", "1")
  tab.click("Start")
  expect tab.is_disabled("Undo")
  matinee_1.go_live(tab)
  before = tab.screen()
  tab.press("z")
  expect tab.screen() == before and not tab.is_visible("Undo")
}

test "two tabs share the changes to undo" {
  (first, second) = (open_tab("/"), open_tab("/"))
  put(first, "A", 1)
  put(second, "B", 2)
  expect after_undo(first) == ["A 1 Medium"] and selected(first) == "B"
  expect after_undo(second) == [] and first.is_disabled("Undo")
}

fn spoken(tab: BrowserTab) -> Text { tab.texts(css("#undone[role='status']")).join("") }

test "a screen reader is told how an Undo left each pin that it put back" {
  tab = open_tab(tour_417)
  put(tab, "C", 9)
  pin_aimed(tab, "A", 4, "Tight", "Right")
  put(tab, "B", 4)
  expect spoken(tab) == ""
  tab.press("z")
  expect spoken(tab)
    == "Undone. B is off the plan, set to medium, middle. A is on mount 4, tight, right."
  tab.click("Undo")
  expect spoken(tab) == "Undone. A is on mount 4, tight, middle."
  wait(6s)
  expect spoken(tab) == ""
}

test "a lens that was chosen off the plan is undone too, and on another level no aim is spoken" {
  tab = open_tab(matinee_2)
  for key in ["c", "1", "3", "a", "z"] { tab.press(key) }
  expect spoken(tab) == "Undone. C is off the plan, set to wide." and selected(tab) == "C"
}

test "a pin that Undo has to leave can still have a later change taken back, and its answer with it" {
  tab = open_tab(tour_417)
  standing = css(".standing")
  for control in ["Flash the lights", "Monitor B", "Left", "Mount 15", "Mount 24"] {
    tab.click(control)
  }

  put(tab, "A", 15)
  for control in ["Left", "Check the pins", "Monitor B"] { tab.click(control) }
  expect tab.is_disabled("Undo") and tab.texts(standing) == ["Right mount, wrong aim"]
  tab.click("Middle")
  expect tab.texts(standing) == ["Right mount, setting not checked"]
  tab.click("Undo")
  expect spoken(tab) == "Undone. B is on mount 24, medium, left."
  expect tab.is_disabled("Undo") and tab.texts(standing) == ["Right mount, wrong aim"]
}

// The space between Undo and another control, which is negative if they overlap.
fn gap_to(tab: BrowserTab, control: Str) -> F64 {
  (a, b) = (tab.bounding_box("Undo"), tab.bounding_box(control))
  across = max(b.x - a.x - a.width, a.x - b.x - b.width)
  max(across, max(b.y - a.y - a.height, a.y - b.y - b.height))
}

fn open_touch_tab(address: Str) -> BrowserTab {
  tab = open_blank_tab()
  tab.add_touch_screen()
  tab.visit(address)
  tab
}

// Each flash adds a button to the row.
test "on a phone, Undo is large, in reach and clear of the other buttons, and stays under the finger" {
  set_time_limit(120s)
  (level, flash_count) = each((Level.tour, 0), (:tour, 3), (:matinee, 5))
  tab = open_touch_tab("/")
  tab.resize(each(375, 360), 667)
  load(tab, Studio(level, 1), spent_flashes(flash_count) + [:pin(0, 4), :pin(0, 5)])
  button = tab.bounding_box("Undo")
  expect button.width >= 44.0 and button.height >= 44.0 and button.y + button.height <= 667.0
  for other in ["Flash the lights", "Check the pins", "Go live"] {
    expect gap_to(tab, other) >= 8.0 and tab.bounding_box(other).width >= 88.0
  }

  // The others take two rows at most.
  expect tab.bounding_box(css(".toolbar")).height < 3.0 * tab.bounding_box("Go live").height
  expect not tab.overflows_horizontally(css("html"))

  for left in [1, 0] {
    tab.tap("Undo")
    expect labels(tab).size == left

    // A pressed button shrinks a little, so this goes by its middle.
    now = tab.bounding_box("Undo")
    expect (now.x + now.width / 2.0).is_near(button.x + button.width / 2.0, 0.1)
    expect (now.y + now.height / 2.0).is_near(button.y + button.height / 2.0, 0.1)
  }
}

test "on a wider screen, Undo is clear of the nearest mounts, even at a finger's size" {
  tab = open_touch_tab(tour_417)
  tab.resize(each(861, 1440), 800)
  for other in ["Mount 19", "Mount 20", "Flash the lights"] { expect gap_to(tab, other) >= 8.0 }
}
