// Helpers for the tests that open the page. Places are in the lagoon's meters.
import test_tabs { BrowserTab, TestColor, css, open_blank_tab, wait }

// ## Using the page

// The window shows the whole lagoon, at ten pixels to the meter.
pub fn open_lagoon(has_touch_screen: Bool = false) -> BrowserTab {
  tab = open_blank_tab()
  tab.add_gpu()
  if has_touch_screen { tab.add_touch_screen() }
  tab.resize(640, 400)
  tab.set_frame_rate(10)
  tab.set_gpu_drawing(false)
  tab.visit("/")
  watch_for(tab, 100ms)
  tab
}

// Lets time pass with nothing drawn, which is much quicker, and then draws a frame to look at.
pub fn watch_for(tab: BrowserTab, time: Duration) {
  wait(time)
  tab.set_gpu_drawing(true)
  wait(100ms)
  tab.set_gpu_drawing(false)
}

pub fn point_at(tab: BrowserTab, x: F64, y: F64) { tab.point_at(css("canvas"), x * 10, y * 10) }

pub fn tap_at(tab: BrowserTab, x: F64, y: F64) {
  point_at(tab, x, y)
  tab.pointer_down()
  tab.pointer_up()
}

pub fn is_on(tab: BrowserTab, button: Str) -> Bool {
  tab.attribute(button, "aria-pressed") == "true"
}

// The numbers in the tally, in order: standing, eaten, grown, in the open, in holes, room left.
pub fn tally(tab: BrowserTab) -> List<Int> {
  tab.texts(css(".tally dd"))
    .join(" ")
    .replace(",", "")
    .words()
    .list()
    .filter_map(word => word.to_int())
}

// How many fish the holes can hold, which tells how much coral there is.
pub fn capacity(tab: BrowserTab) -> Int { tally(tab)[4..].sum() }

pub fn watched_range(tab: BrowserTab) -> F64 {
  tab.texts(css(".fish-card dd"))[2].strip_suffix(" m")?.to_float()
    else panic("a range is in meters")
}

// ## Looking at the picture

pub fn color_at(tab: BrowserTab, x: F64, y: F64) -> TestColor {
  tab.color_at(css("canvas"), x * 10, y * 10)
}

// How many of the 25 points of a square, `step` meters apart, have a color of this kind.
pub fn count_around(
  tab: BrowserTab,
  x: F64,
  y: F64,
  step: F64,
  kind: fn(TestColor) -> Bool,
) -> Int {
  var found = 0
  for k in 0..25 {
    if kind(color_at(tab, x + F64(k % 5 - 2) * step, y + F64(k / 5 - 2) * step)) { found += 1 }
  }

  found
}

// How many of 120 points round a ring have a color of this kind.
pub fn count_on_ring(
  tab: BrowserTab,
  x: F64,
  y: F64,
  radius: F64,
  kind: fn(TestColor) -> Bool,
) -> Int {
  var found = 0
  for k in 0..120 {
    (angle, distance) = (F64(k) * 2.4, radius + F64(k % 4) * 0.25)
    if kind(color_at(tab, x + angle.cos() * distance, y + angle.sin() * distance)) { found += 1 }
  }

  found
}

// The places along a line, going right from a point, that have a color of this kind.
pub fn find_right_of(tab: BrowserTab, x: F64, y: F64, kind: fn(TestColor) -> Bool) -> List<F64> {
  List.filled_by(60, k => x + F64(k) / 10).filter(along => kind(color_at(tab, along, y)))
}

// The green of each of 60 pixels, going down from a point, which is across the way that most blades
// lie.
pub fn greens_below(tab: BrowserTab, x: F64, y: F64) -> List<Int> {
  List.filled_by(60, k => Int(color_at(tab, x, y + F64(k) / 10).g))
}

// How many pixels are plainly different from one row to the other.
pub fn count_differences(row: [Int], other: [Int]) -> Int {
  List.filled_by(row.size, k => (row[k] - other[k]).abs()).count(difference => difference > 8)
}

// ## Telling things by their colors

pub fn is_grass(color: TestColor) -> Bool { color.r < 110 and color.g > color.b and color.g > 60 }

pub fn is_deep_water(color: TestColor) -> Bool { color.r < 50 and Int(color.b) > Int(color.g) + 15 }

pub fn is_sand(color: TestColor) -> Bool { color.r > 120 and color.g > 180 and color.b > 160 }

pub fn is_coral(color: TestColor) -> Bool { Int(color.r) > Int(color.g) + 10 }

// Stone is grayer than grass or water, even on its shaded side, and darker than sand.
pub fn is_stone(color: TestColor) -> Bool {
  color.r < color.g < 200 and color.r * 20 > color.g * 9 and color.b * 10 > color.g * 8
}

// No coral, sand or water is as blue as a blue tang.
pub fn is_blue_tang(color: TestColor) -> Bool {
  color.r < 90 and color.b > 150 and Int(color.b) > Int(color.g) + 35
}

pub fn is_shadow(color: TestColor) -> Bool { color.g < 62 and color.b < 62 }

// No grass is as pale as the dots of the shark's route.
pub fn is_route(color: TestColor) -> Bool { color.r > 110 }

pub fn is_gold(color: TestColor) -> Bool { color.r > 215 and color.g > 190 and color.b < 160 }

pub fn is_tinted(color: TestColor) -> Bool { color.r > 25 and color.b > color.g }

pub fn is_hole(color: TestColor) -> Bool { color.r < 40 and color.g < 75 and color.b < 85 }

pub fn is_white(color: TestColor) -> Bool { color.r > 205 and color.g > 205 and color.b > 205 }
