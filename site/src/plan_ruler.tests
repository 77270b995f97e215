// Turns centimeters into points of the plan, for the tests that press it or read its pixels. Its
// measurements are its own, and don't come from the game.
import test_tabs { BrowserTab, TestColor, css }
import ./rules/level { Level }

// `origin` is how many pixels (0, 0) is from the plan's left and top, and `scale` is how many a
// centimeter takes up. A ruler is good until the tab is resized.
pub type Ruler { pub readonly tab: BrowserTab, origin: F64, scale: F64 }

table centimeters_across(level: Level) -> F64 {
  :matinee => 1344.0
  else     => 2016.0
}

// This measures from the middle of the stage.
pub fn measure_plan(tab: BrowserTab, level: Level) -> Ruler {
  width = tab.bounding_box(css("#plan")).width
  Ruler { tab, origin: width / 2.0, scale: width / centimeters_across(level) }
}

// This measures from Pip's mark. At any level, the close-up's bar is 60 pixels long on a phone.
pub fn measure_close_up(tab: BrowserTab) -> Ruler {
  width = tab.bounding_box(css("#plan")).width
  Ruler { tab, origin: 0.118 * width, scale: width / 800.0 }
}

pub fn Ruler.pixels(self, x: F64, y: F64) -> (F64, F64) {
  (@origin + x * @scale, @origin + y * @scale)
}

pub fn Ruler.point_at(self, x: F64, y: F64) {
  (left, top) = @pixels(x, y)
  @tab.point_at(css("#plan"), left, top)
}

pub fn Ruler.color_at(self, x: F64, y: F64) -> TestColor {
  (left, top) = @pixels(x, y)
  @tab.color_at(css("#plan canvas"), left, top)
}

// The floor is about 35, and anything lit or painted is over 80.
pub fn Ruler.redness(self, x: F64, y: F64) -> Int { @color_at(x, y).r }

pub fn Ruler.is_lit(self, x: F64, y: F64) -> Bool { @redness(x, y) > 80 }
pub fn Ruler.is_dark(self, x: F64, y: F64) -> Bool { @redness(x, y) < 50 }
