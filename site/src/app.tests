import test_tabs { BrowserTab, TestColor, css, open_tab, wait }
import ./page/helpers {
  capacity, color_at, count_around, count_differences, count_on_ring, drag, find_right_of,
  greens_below, hold, is_blue_tang, is_coral, is_deep_water, is_gold, is_grass, is_hole,
  is_moonlit_stone, is_on, is_route, is_sand, is_shadow, is_stone, is_tinted, is_white, let_go,
  move_to, open_lagoon, tally, tap_at, time_of_day, watch_for, watched_range, watched_sprint,
}

with test_tabs

test "the first screen has a meadow, a channel, and coral heads in pale halos" {
  set_time_limit(8m)
  tab = open_lagoon()
  expect is_grass(color_at(tab, 14, 4))
  expect is_deep_water(color_at(tab, 55.5, 28))
  expect count_around(tab, 22, 28, 0.45, is_coral) >= 8
  expect count_around(tab, 24.6, 28, 0.2, is_sand) >= 15
  expect count_around(tab, 28.5, 30, 0.2, is_grass) == 25
}

test "a browser with no WebGPU is told so" {
  tab = open_tab("/")
  expect tab.is_visible("This page needs WebGPU.")
}

test "fish graze along the edge of their halo, and not out in the meadow" {
  set_time_limit(8m)
  tab = open_lagoon()
  expect count_on_ring(tab, 11, 16.5, 2.8, is_blue_tang) > 0
  expect count_on_ring(tab, 11, 16.5, 6, is_blue_tang) == 0
}

test "the shark's shadow lies on the meadow" {
  set_time_limit(8m)
  tab = open_lagoon()
  expect count_around(tab, 41.2, 19.5, 0.1, is_shadow) == 25
  expect count_around(tab, 41.2, 17, 0.1, is_shadow) == 0
}

test "a tap plants a coral head, and a halo opens round it" {
  set_time_limit(8m)
  tab = open_lagoon()
  tap_at(tab, 11, 14)
  wait(100ms)
  expect tab.is_visible("That's too close to another coral head.")
  expect count_around(tab, 8, 7, 0.3, is_grass) == 25
  expect count_on_ring(tab, 8, 7, 1.9, is_sand) == 0

  tap_at(tab, 8, 7)
  watch_for(tab, 15s)
  expect count_around(tab, 8, 7, 0.3, is_coral) >= 8
  expect count_on_ring(tab, 8, 7, 1.9, is_sand) >= 60
}

test "the README's first design gives two halos and a corridor" {
  set_time_limit(8m)
  tab = open_lagoon()
  tab.click("Send the shark away")
  tab.click("Rearrange the reefs")
  tab.click("Open meadow")
  wait(1s)
  for x in [320.0, 320, 213, 213] { tap_at(tab, x, 200, unit: :pixels) }
  watch_for(tab, 90s)
  for x in [21.3, 32] {
    expect count_around(tab, x, 20, 0.3, is_coral) >= 8
    expect count_on_ring(tab, x, 20, 2.5, is_sand) >= 90
  }

  expect count_around(tab, 26.7, 20, 0.2, is_sand) >= 15
  for y in [16.0, 24] { expect count_around(tab, 26.7, y, 0.2, is_sand) == 0 }
}

test "a right click plants nothing" {
  set_time_limit(8m)
  tab = open_lagoon()
  room = capacity(tab)
  move_to(tab, 8, 7)
  tab.right_click(css("canvas"))
  wait(400ms)
  expect capacity(tab) == room

  tap_at(tab, 8, 7)
  wait(400ms)
  expect capacity(tab) > room
}

test "a drag draws a route, which the shark comes to patrol" {
  set_time_limit(8m)
  tab = open_lagoon()
  drag(tab, [(29, 18), (27, 18), (20, 18)])
  watch_for(tab, 100ms)
  expect count_around(tab, 23.5, 18, 0.05, is_route) > 0
  expect count_around(tab, 23.5, 19, 0.05, is_route) == 0

  watch_for(tab, 15s)
  expect count_on_ring(tab, 23.5, 18, 1.5, is_shadow) > 0
}

// The wheel turns over the middle of the window, so the head at (36, 25) moves down and to the
// right.
test "the wheel zooms in" {
  set_time_limit(8m)
  tab = open_lagoon()
  expect count_around(tab, 435, 355, 5, is_coral, unit: :pixels) == 0
  for _ in 0..4 { tab.scroll_by(css("canvas"), 0, -400) }
  watch_for(tab, 100ms)
  expect count_around(tab, 435, 355, 5, is_coral, unit: :pixels) >= 8
}

test "the lagoon is drawn again as it was, after the browser takes its GPU away" {
  set_time_limit(8m)
  tab = open_lagoon()
  tap_at(tab, 8, 7)
  watch_for(tab, 2s)
  tab.lose_gpu(missing_for: 1s)
  watch_for(tab, 3s)
  expect count_around(tab, 8, 7, 0.3, is_coral) >= 8
}

test "the tally adds up, stands still in a pause, and races in a time-lapse" {
  set_time_limit(8m)
  tab = open_lagoon()
  tab.click("Pause")
  wait(400ms)
  before = tally(tab)
  expect tab.texts(css(".tally dt")) == [
    "Grass standing", "+ eaten", "= grown", "Fish in the open", "Fish in holes", "Room left",
    "Time of day",
  ]
  expect before.standing + before.eaten == before.grown and before.standing > before.eaten > 0
  expect before.in_holes < before.in_open and (before.in_open - before.room_left).abs() < 15
  wait(1s)
  expect tally(tab) == before

  tab.click("Pause")
  wait(1500ms)
  eaten_live = tally(tab).eaten - before.eaten
  tab.press("f")
  wait(1500ms)
  expect is_on(tab, "Time-lapse")
  expect tally(tab).eaten - before.eaten - eaten_live > 4 * eaten_live > 0
}

test "the room that's left falls as fish hide" {
  set_time_limit(8m)
  tab = open_lagoon()
  hold(tab, [(25, 28), (22, 28)])
  wait(6s)
  figures = tally(tab)
  expect figures.in_holes >= 40 and figures.room_left == 221 - figures.in_holes
}

test "the tally says day, dusk, night, dawn, and day again" {
  set_time_limit(8m)
  tab = open_lagoon()
  tab.click("Time-lapse")
  var phases = List<Text>()
  for _ in 0..45 {
    phase = time_of_day(tab)
    if phases.last() != phase { phases.push(phase) }
    wait(1s)
  }

  expect phases == ["day", "dusk", "night", "dawn", "day"]
}

test "the lift tool takes a head away" {
  set_time_limit(8m)
  tab = open_lagoon()
  room = capacity(tab)
  tab.click("Lift coral or rock")
  expect tab.is_visible("Tap coral or rock to lift it out.")
  tap_at(tab, 22, 28)
  watch_for(tab, 100ms)
  expect 27 <= room - capacity(tab) <= 54
  expect count_around(tab, 22, 28, 0.45, is_sand) >= 12
}

test "the keys steer the shark, plant under it, and send it away" {
  set_time_limit(8m)
  tab = open_lagoon()
  room = capacity(tab)
  expect is_on(tab, "Let the shark roam")
  tab.press("t")
  tab.press("left")
  watch_for(tab, 2s)
  expect capacity(tab) > room and count_around(tab, 41.5, 19.4, 0.3, is_coral) >= 5
  expect count_on_ring(tab, 35, 19, 0.3, is_shadow) > 0
  expect not is_on(tab, "Let the shark roam")

  tab.press("a")
  wait(100ms)
  expect is_on(tab, "Send the shark away")

  wait(10s)
  tab.press("t")
  wait(100ms)
  expect tab.is_visible("The shark is out of sight. Steer it back to tap where it is.")
}

test "the help opens and closes" {
  tab = open_tab("/")
  tab.press("?")
  expect tab.is_visible("A map of fear") and tab.is_visible("Send the shark away")
  expect tab.has_text(css(".help"), "Rock is solid to fish") and tab.is_visible("Lay rock")
  expect tab.has_text(css(".help"), "With Lift, drag a head to move it. Or press D")
  tab.click("Back to the lagoon")
  expect not tab.is_visible("A map of fear")
}

test "the fear map outlines a halo, and tints the meadow that no fish dares" {
  set_time_limit(8m)
  tab = open_lagoon()
  tab.click("Fear map")
  watch_for(tab, 100ms)
  expect tab.has_text(css(".legend"), "The gold line")
  expect find_right_of(tab, 13, 16.5, is_gold).any(x => 14.5 < x < 16.5)
  expect count_around(tab, 4, 4, 0.3, is_tinted) >= 20

  tab.click("Fear map")
  watch_for(tab, 100ms)
  expect count_around(tab, 4, 4, 0.3, is_tinted) == 0
}

test "the gold line leaves out a boulder's shadow, and a walled-off fish has nowhere to sprint" {
  set_time_limit(8m)
  tab = open_lagoon()
  for key in ["p", "4"] { tab.press(key) }
  tap_at(tab, 14, 16.5)
  tab.press("m")
  watch_for(tab, 100ms)
  expect find_right_of(tab, 12, 16.5, is_gold).max() is some(x) and x < 13

  tab.press("3")
  tap_at(tab, 11, 22)
  wait(100ms)
  expect watched_sprint(tab).ends_with(" m")
  tab.press("4")
  hold(tab, [(6, 19.6), (16, 19.6)])
  wait(100ms)
  expect watched_sprint(tab) == "nowhere"
}

test "a watched fish shows its range and its holes, and its card follows it through a scare" {
  set_time_limit(8m)
  tab = open_lagoon()
  expect count_on_ring(tab, 11, 16.5, 0.3, is_white) == 0
  tab.click("Watch a fish")
  tap_at(tab, 14, 16.5)
  watch_for(tab, 100ms)
  expect tab.texts(css(".fish-card p")) == ["Grazing"]
    and tab.attribute(css("progress.scare"), "value") == "0"
  expect find_right_of(tab, 12.5, 16.5, is_gold).size > 0
  expect find_right_of(tab, 24, 28, is_gold).is_empty()
  expect count_on_ring(tab, 11, 16.5, 0.3, is_white) >= 10
  expect count_around(tab, 4, 4, 0.3, is_tinted) == 0
  calm_range = watched_range(tab)
  expect 2 < calm_range < 6

  hold(tab, [(14, 16.5), (11, 16.5)])
  wait(7s)
  expect tab.texts(css(".fish-card p")) == ["Hiding"] and watched_range(tab) < calm_range / 2

  let_go(tab)
  tab.click("Stop watching")
  wait(100ms)
  expect tab.count(css(".fish-card")) == 0
}

test "the menu rearranges the coral" {
  set_time_limit(8m)
  tab = open_lagoon()
  tab.click("Rearrange the reefs")
  tab.click("Lattice")
  watch_for(tab, 1s)
  expect count_around(tab, 5.5, 9.4, 0.3, is_coral) >= 8
  expect count_around(tab, 22, 28, 0.45, is_sand) >= 12
}

test "the rock garden's ridges show as unbroken stone, by day and by night, until they're replaced" {
  set_time_limit(8m)
  tab = open_lagoon()
  tab.click("Send the shark away")
  tab.click("Rearrange the reefs")
  tab.click("Rock garden")
  watch_for(tab, 100ms)
  expect find_right_of(tab, 30, 33.5, is_stone).size == 60
  expect find_right_of(tab, 30, 35, is_stone).is_empty()

  tab.click("Time-lapse")
  watch_for(tab, 36s)
  expect find_right_of(tab, 30, 33.5, is_moonlit_stone).size == 60
  expect find_right_of(tab, 30, 35, is_moonlit_stone).is_empty()

  tab.click("Rearrange the reefs")
  tab.click("Open meadow")
  watch_for(tab, 100ms)
  expect find_right_of(tab, 30, 33.5, is_moonlit_stone).is_empty()
}

test "night falls, and the coral glows in it" {
  set_time_limit(8m)
  tab = open_lagoon()
  tab.click("Send the shark away")
  tab.click("Time-lapse")
  watch_for(tab, 36s)
  expect count_around(tab, 24.6, 28, 0.2, color => color.g < 150 and color.b > color.g) >= 15

  // The middle of a head is mostly holes and fish, so this looks at the colonies round it.
  expect count_on_ring(tab, 35.5, 11, 0.7, color => color.r > 150) >= 20
}

test "the meadow is made of separate blades, which sway" {
  set_time_limit(8m)
  tab = open_lagoon()
  for _ in 0..4 { tab.scroll_by(css("canvas"), 0, -400) }
  watch_for(tab, 100ms)
  before = greens_below(tab, (100, 150))
  expect count_differences(before[1..], before[..before.size - 1]) >= 10

  watch_for(tab, 1s)
  expect count_differences(greens_below(tab, (100, 150)), before) >= 10
}

test "frightened fish leave the sand for their holes" {
  set_time_limit(8m)
  tab = open_lagoon()
  hold(tab, [(16, 16.5), (11, 16.5)])
  wait(8s)
  move_to(tab, 22, 17)
  watch_for(tab, 1500ms)
  expect tally(tab).in_holes >= 20
  expect count_on_ring(tab, 11, 16.5, 2.8, is_blue_tang) == 0
}

// A small head's holes lie on these rings, if it's seen at five times its size in the window's
// middle.
fn count_on_holes(tab: BrowserTab, kind: fn(TestColor) -> Bool) -> Int {
  [14.0, 26].sum(radius => count_on_ring(tab, 320, 200, radius, kind, unit: :pixels))
}

// This head's fish are blue tangs.
test "up close, a head has dark holes, and hidden fish peer out of them" {
  set_time_limit(8m)
  tab = open_lagoon()
  tab.click("Send the shark away")
  tap_at(tab, 32, 20)
  for _ in 0..7 { tab.scroll_by(css("canvas"), 0, -400) }
  watch_for(tab, 12s)
  expect count_on_holes(tab, is_hole) >= 6

  hold(tab, [(400, 200), (320, 200)], unit: :pixels)
  wait(10s)
  move_to(tab, 20, 200, unit: :pixels)
  watch_for(tab, 2s)
  expect count_on_holes(tab, is_blue_tang) >= 2
}

test "a phone shows the lagoon on its side, takes a finger's tap, and fits the toolbar" {
  set_time_limit(8m)
  tab = open_lagoon(window: (400, 640), has_touch_screen: true)
  tap_at(tab, 44, 34, by: :finger)
  watch_for(tab, 1s)
  expect count_around(tab, 22, 28, 0.45, is_coral) >= 8
  expect count_on_ring(tab, 44, 34, 0.4, is_coral) >= 20

  toolbar = tab.bounding_box(css(".toolbar"))
  expect toolbar.x >= 0 and toolbar.x + toolbar.width <= 400
}
