import test_tabs { BrowserTab, TestColor, css, open_blank_tab, open_tab, wait }

with test_tabs

// The window shows the whole lagoon, at ten pixels to the meter.
fn open_lagoon() -> BrowserTab {
  tab = open_blank_tab()
  tab.add_gpu()
  tab.resize(640, 400)
  tab.set_frame_rate(10)
  tab.visit("/")
  wait(200ms)
  tab
}

fn color_at(tab: BrowserTab, x: F64, y: F64) -> TestColor {
  tab.color_at(css("canvas"), x * 10, y * 10)
}

fn is_grass(color: TestColor) -> Bool { color.r < 110 and color.g > color.b and color.g > 60 }

fn is_deep_water(color: TestColor) -> Bool { color.r < 50 and Int(color.b) > Int(color.g) + 15 }

test "the meadow is green, and the channel through it is blue" {
  set_time_limit(2m)
  tab = open_lagoon()
  expect is_grass(color_at(tab, 24, 3))
  expect is_deep_water(color_at(tab, 55.5, 28))
}

test "a browser with no WebGPU is told so" {
  tab = open_tab("/")
  expect tab.is_visible("This page needs WebGPU.")
}
