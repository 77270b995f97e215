import test_tabs { BrowserTab, css, open_tab, wait }
import ./playing { go_live, perform, pin, pin_all }

with test_tabs

test "a perfect game gets three stars" {
  set_time_limit(120s)
  tab = open_tab("/")
  tab.set_frame_rate(2)
  go_live(tab)
  perform(tab, ["C", "F", "D", "H", "K", "H", "I", "E"])
  expect tab.is_visible("A flawless broadcast") and tab.texts(css(".stars")) == ["★★★"]
}

// A and B are on each other's mounts, and C has the wrong lens. The second and last cuts miss.
fn play_badly(tab: BrowserTab) {
  tab.set_frame_rate(2)
  pin_all(tab)
  tab.click("Monitor A")
  tab.click("Unpin")
  pin(tab, "A", 7, "Medium")
  pin(tab, "B", 10, "Tight")
  pin(tab, "C", 1, "Tight")
  tab.click("Go live")
  tab.click("Start the show")
  perform(tab, ["L", "A", "D", "H", "A", "C", "A", "B"])
}

test "the wrap counts the cameras and the cues, and shows the true plan" {
  set_time_limit(120s)
  tab = open_tab("/")
  play_badly(tab)
  expect tab.texts(css(".tally")) == ["9 of 12 cameras found", "6 of 8 cues clean"]
  expect tab.texts(css(".mount b")).join("") == "CJLGKDBEHAFI"
  expect tab.texts(css(".mount.tone-bad b")) == ["B", "A"]
  tab.click("Mount 1")
  expect tab.is_visible("C was on mount 1, wide")
  tab.click("Copy result")
  lines = (tab.copied() else panic("nothing was copied")).lines()
  expect lines[..3]
    == ["Where Are the Cameras: Matinee, studio 1", "★☆☆ 9 of 12 cameras found", "🟩🟥🟩🟩🟩🟩🟩🟥"]
  expect lines.size == 4 and lines[3].ends_with("/?level=matinee&studio=1")
}

test "the replay shows each cut in turn, and can be stopped" {
  set_time_limit(120s)
  tab = open_tab("/")
  play_badly(tab)
  tab.click("Replay")
  wait(1.6s)
  for monitor in ["L", "A", "D", "H", "A", "C", "A", "B"] {
    expect tab.texts(css("figcaption")) == ["Replay: {monitor}"]
    expect tab.name_of(css(".desk canvas")) == tab.name_of(css(".monitor.on-air canvas"))
    wait(3.2s)
  }

  tab.click("Replay")
  tab.click("Stop")
  wait(4s)
  expect tab.count(css(".on-air")) == 0
}
