import test_tabs { css, open_tab }
import ./playing { cut_to, go_live, pin }

with test_tabs

test "a reload in the middle of the show gives no second try at the cue" {
  tab = open_tab("/")
  tab.set_frame_rate(2)
  go_live(tab)
  cut_to(tab, "B")
  tab.reload()
  expect tab.is_visible("On air: B") and tab.is_visible("Pip is out of the frame.")
}

test "two tabs play one game" {
  first = open_tab("/")
  second = open_tab("/")
  first.click("Flash the lights")
  pin(first, "A", 4, "Wide")
  pin(second, "B", 4, "Tight")
  second.click("Flash the lights")
  for tab in [first, second] {
    expect tab.texts(css(".mount b")) == ["B"] and tab.texts(css("#flashes-left")) == ["4 left"]
  }
}

test "the game goes on when nothing can be saved" {
  tab = open_tab("/")
  tab.set_storage_full(true)
  pin(tab, "A", 4, "Wide")
  pin(tab, "B", 5, "Tight")
  expect tab.texts(css(".tag")) == ["4 Wide", "5 Tight"]
}

test "a save that can't be read gives a new game" {
  tab = open_tab("/")
  tab.store(:local, "game", `{"level":"evening","number":5000}`)
  tab.reload()
  expect tab.is_visible("Matinee · Studio 1")
}
