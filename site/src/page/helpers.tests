// Helpers for the tests that open the page.
import test_tabs { BrowserTab, TestColor, css, open_blank_tab, wait }

// ## Opening the page

// The usual window shows the whole lagoon, at ten pixels to the meter.
pub fn open_lagoon(window: (Int, Int) = (640, 400), has_touch_screen: Bool = false) -> BrowserTab {
  tab = open_blank_tab()
  tab.add_gpu()
  if has_touch_screen { tab.add_touch_screen() }
  tab.resize(window.0, window.1)
  tab.set_frame_rate(10)
  tab.set_gpu_drawing(false)
  tab.visit("/")
  watch_for(tab, 100ms)
  tab
}

// Lets time pass with nothing drawn, which is much quicker, and then draws a frame to look at.
pub fn watch_for(tab: BrowserTab, time: Duration) {
  wait(time)
  tab.set_gpu_drawing(true)
  wait(100ms)
  tab.set_gpu_drawing(false)
}

// ## Places and pixels

// Meters are from the lagoon's top left corner, in a window of any size. They can't follow a pan or
// a zoom, so after one a test gives pixels, from the window's top left corner.
pub type Unit = meters | pixels

// `scale` is the pixels to a unit, and `origin` is the pixel that they're counted from.
type Ruler { scale: F64 = 1, origin: (F64, F64) = (0, 0), is_sideways: Bool = false }

// The lagoon fills the window and is centered in it, on its side if the window is tall. This
// doesn't ask the page's own Lens, so that it would show a slip there.
fn Ruler.new(tab: BrowserTab, unit: Unit) -> Ruler {
  if unit == :pixels { return Ruler {} }
  box = tab.bounding_box(css("canvas"))
  is_sideways = box.height > box.width
  (across, down) = if is_sideways { (40.0, 64.0) } else { (64.0, 40.0) }
  scale = max(box.width / across, box.height / down)
  origin = ((box.width - across * scale) / 2, (box.height - down * scale) / 2)
  Ruler { scale, origin, is_sideways }
}

fn Ruler.pixel_of(self, x: F64, y: F64) -> (F64, F64) {
  (across, down) = if @is_sideways { (y, x) } else { (x, y) }
  (@origin.0 + across * @scale, @origin.1 + down * @scale)
}

// ## Tapping and dragging

pub type Pointer = mouse | finger

fn press_on(tab: BrowserTab, target: Str, pixel: (F64, F64), by: Pointer) {
  if by == :finger { return tab.finger_down(target, pixel.0, pixel.1) }
  tab.point_at(target, pixel.0, pixel.1)
  tab.pointer_down()
}

pub fn move_to(tab: BrowserTab, x: F64, y: F64, by: Pointer = :mouse, unit: Unit = :meters) {
  (across, down) = Ruler(tab, unit).pixel_of(x, y)
  match by {
    :mouse => tab.point_at(css("canvas"), across, down)
    :finger => tab.finger_move(css("canvas"), across, down)
  }
}

pub fn let_go(tab: BrowserTab, by: Pointer = :mouse) {
  if by == :finger { tab.finger_up() } else { tab.pointer_up() }
}

// The pixel is from the target's top left corner.
pub fn tap_on(tab: BrowserTab, target: Str, pixel: (F64, F64), by: Pointer = :mouse) {
  press_on(tab, target, pixel, by)
  let_go(tab, by: by)
}

pub fn tap_at(tab: BrowserTab, x: F64, y: F64, by: Pointer = :mouse, unit: Unit = :meters) {
  tap_on(tab, css("canvas"), Ruler(tab, unit).pixel_of(x, y), by: by)
}

// Presses at the start of a path, and goes along it without letting go.
pub fn hold(tab: BrowserTab, path: [(F64, F64)], by: Pointer = :mouse, unit: Unit = :meters) {
  press_on(tab, css("canvas"), Ruler(tab, unit).pixel_of(path[0].0, path[0].1), by)
  for (x, y) in path[1..] { move_to(tab, x, y, by: by, unit: unit) }
}

pub fn drag(tab: BrowserTab, path: [(F64, F64)], by: Pointer = :mouse, unit: Unit = :meters) {
  hold(tab, path, by: by, unit: unit)
  let_go(tab, by: by)
}

// ## Reading the panels

pub fn is_on(tab: BrowserTab, button: Str) -> Bool {
  pressed = tab.attribute(button, "aria-pressed")
  expect pressed == "true" or pressed == "false"
  pressed == "true"
}

// What a panel says beside one of its labels.
fn reading_of(tab: BrowserTab, panel: Str, label: Str) -> Text {
  row = tab.texts(css("{panel} dt")).find_where(text => text == label) else panic("no {label}")
  tab.texts(css("{panel} dd"))[row]
}

// Grass is in grams.
pub data Figures {
  standing: Int,
  eaten: Int,
  grown: Int,
  in_open: Int,
  in_holes: Int,
  room_left: Int,
}

fn figure_of(tab: BrowserTab, label: Str) -> Int {
  reading_of(tab, ".tally", label).replace(",", "").cut(' ').0.to_int()
    else panic("a figure is a whole number")
}

pub fn tally(tab: BrowserTab) -> Figures {
  Figures {
    standing: figure_of(tab, "Grass standing"),
    eaten: figure_of(tab, "+ eaten"),
    grown: figure_of(tab, "= grown"),
    in_open: figure_of(tab, "Fish in the open"),
    in_holes: figure_of(tab, "Fish in holes"),
    room_left: figure_of(tab, "Room left"),
  }
}

pub fn time_of_day(tab: BrowserTab) -> Text { reading_of(tab, ".tally", "Time of day") }

// How many fish the holes can hold, which tells how much coral there is.
pub fn capacity(tab: BrowserTab) -> Int {
  figure_of(tab, "Fish in holes") + figure_of(tab, "Room left")
}

pub fn watched_range(tab: BrowserTab) -> F64 {
  reading_of(tab, ".fish-card", "Range from here").strip_suffix(" m")?.to_float()
    else panic("a range is in meters")
}

pub fn watched_sprint(tab: BrowserTab) -> Text { reading_of(tab, ".fish-card", "Sprint home") }

// ## Looking at the picture

fn Ruler.color_at(self, tab: BrowserTab, x: F64, y: F64) -> TestColor {
  (across, down) = @pixel_of(x, y)
  tab.color_at(css("canvas"), across, down)
}

pub fn color_at(tab: BrowserTab, x: F64, y: F64) -> TestColor {
  Ruler(tab, :meters).color_at(tab, x, y)
}

// How many of the 25 points of a square, `step` apart, have a color of this kind.
pub fn count_around(
  tab: BrowserTab,
  x: F64,
  y: F64,
  step: F64,
  kind: fn(TestColor) -> Bool,
  unit: Unit = :meters,
) -> Int {
  ruler = Ruler(tab, unit)
  List
    .filled_by(25, k => ruler.color_at(tab, x + F64(k % 5 - 2) * step, y + F64(k / 5 - 2) * step))
    .count(kind)
}

// How many of 120 points round a ring, which is 7.5 pixels wide, have a color of this kind.
pub fn count_on_ring(
  tab: BrowserTab,
  x: F64,
  y: F64,
  radius: F64,
  kind: fn(TestColor) -> Bool,
  unit: Unit = :meters,
) -> Int {
  ruler = Ruler(tab, unit)
  var found = 0
  for k in 0..120 {
    (angle, distance) = (F64(k) * 2.4, radius + F64(k % 4) * 2.5 / ruler.scale)
    color = ruler.color_at(tab, x + angle.cos() * distance, y + angle.sin() * distance)
    if kind(color) { found += 1 }
  }

  found
}

// How many of 12 points round a circle are white, as the outline of a carried head is.
pub fn count_on_outline(tab: BrowserTab, x: F64, y: F64, radius: F64) -> Int {
  ruler = Ruler(tab, :meters)
  List
    .filled_by(12, k => F64(k) * 0.5236)
    .map(angle => ruler.color_at(tab, x + angle.cos() * radius, y + angle.sin() * radius))
    .count(is_white)
}

// The places along a line, going 6 m right from a place, that have a color of this kind.
pub fn find_right_of(tab: BrowserTab, x: F64, y: F64, kind: fn(TestColor) -> Bool) -> List<F64> {
  ruler = Ruler(tab, :meters)
  List.filled_by(60, k => x + F64(k) / 10).filter(along => kind(ruler.color_at(tab, along, y)))
}

// The green of each of 60 pixels, going down from this one, which is across the way that most
// blades lie.
pub fn greens_below(tab: BrowserTab, pixel: (F64, F64)) -> List<Int> {
  List.filled_by(60, k => Int(tab.color_at(css("canvas"), pixel.0, pixel.1 + F64(k)).g))
}

// How many pixels are plainly different from one row to the other.
pub fn count_differences(row: [Int], other: [Int]) -> Int {
  List.filled_by(row.size, k => (row[k] - other[k]).abs()).count(difference => difference > 8)
}

// ## Telling things by their colors

pub fn is_grass(color: TestColor) -> Bool { color.r < 110 and color.g > color.b and color.g > 60 }

pub fn is_deep_water(color: TestColor) -> Bool { color.r < 50 and Int(color.b) > Int(color.g) + 15 }

pub fn is_sand(color: TestColor) -> Bool { color.r > 120 and color.g > 180 and color.b > 160 }

pub fn is_coral(color: TestColor) -> Bool { Int(color.r) > Int(color.g) + 10 }

// Stone is grayer than grass or water, even on its shaded side, and darker than sand.
pub fn is_stone(color: TestColor) -> Bool {
  color.r < color.g < 200 and color.r * 20 > color.g * 9 and color.b * 10 > color.g * 8
}

pub fn is_moonlit_stone(color: TestColor) -> Bool { color.r > 30 and color.b > color.g }

// No coral, sand or water is as blue as a blue tang.
pub fn is_blue_tang(color: TestColor) -> Bool {
  color.r < 90 and color.b > 150 and Int(color.b) > Int(color.g) + 35
}

pub fn is_shadow(color: TestColor) -> Bool { color.g < 62 and color.b < 62 }

// No grass is as pale as the dots of the shark's route.
pub fn is_route(color: TestColor) -> Bool { color.r > 110 }

pub fn is_gold(color: TestColor) -> Bool { color.r > 215 and color.g > 190 and color.b < 160 }

pub fn is_tinted(color: TestColor) -> Bool { color.r > 25 and color.b > color.g }

pub fn is_hole(color: TestColor) -> Bool { color.r < 40 and color.g < 75 and color.b < 85 }

pub fn is_white(color: TestColor) -> Bool { color.r > 205 and color.g > 205 and color.b > 205 }
