import random { Rng }
import test_tabs { BrowserTab, css, wait }
import ./helpers {
  Pointer, capacity, count_around, count_on_outline, drag, hold, is_coral, is_on, is_route, is_sand,
  is_stone, let_go, move_to, open_lagoon, tally, tap_at, tap_on, watch_for,
}

with test_tabs

test "the shark keeps its route after a pinch, though one finger slips as they lift" {
  set_time_limit(8m)
  tab = open_lagoon(has_touch_screen: true)
  canvas = css("canvas")
  drag(tab, [(29, 18), (27, 18), (20, 18)], by: :finger)
  watch_for(tab, 100ms)
  expect count_around(tab, 23.5, 18, 0.05, is_route) > 0

  // This zooms in, and then all the way out again.
  tab.finger_down(canvas, 250, 300)
  tab.finger_down(canvas, 350, 300, finger: 2)
  for x in [400.0, 300.0] { tab.finger_move(canvas, x, 300, finger: 2) }
  tab.finger_up(finger: 2)
  tab.finger_move(canvas, 249, 300)
  tab.finger_up()
  watch_for(tab, 100ms)
  expect count_around(tab, 23.5, 18, 0.05, is_route) > 0
}

fn pinch_early(tab: BrowserTab) {
  canvas = css("canvas")
  tab.finger_down(canvas, 250, 220)
  tab.finger_move(canvas, 262, 220)
  tab.finger_down(canvas, 310, 220, finger: 2)
  tab.finger_move(canvas, 400, 220, finger: 2)
  tab.finger_up(finger: 2)
  tab.finger_up()
  watch_for(tab, 100ms)
}

test "a pinch whose first finger moves early zooms, and leaves the route, Away or Roam as it was" {
  set_time_limit(8m)
  tab = open_lagoon(has_touch_screen: true)
  tab.press("p")
  drag(tab, [(40, 18), (20, 18)], by: :finger)
  pinch_early(tab)
  expect count_around(tab, 220, 280, 4.5, is_coral, unit: :pixels) == 0
  for _ in 0..4 { tab.press("o") }
  watch_for(tab, 100ms)
  expect count_around(tab, 22, 28, 0.45, is_coral) >= 8
  for x in [31.0, 36.0] { expect count_around(tab, x, 18, 0.1, is_route) > 0 }

  for button in ["Send the shark away", "Let the shark roam"] {
    tab.click(button)
    pinch_early(tab)
    expect is_on(tab, button)
  }
}

// Puts two fingers down, and then moves, lifts and adds fingers at random until none is left.
fn fumble(tab: BrowserTab, edit rng: Rng) {
  var down = Set<Int>(), steps = 0
  while steps < 2 or not down.is_empty() {
    finger = if steps < 2 { steps + 1 } else { rng.between(1, 3) }
    (x, y) = (F64(rng.between(50, 400)), F64(rng.between(150, 300)))
    if not down.has(finger) {
      if steps > 8 { continue }
      tab.finger_down(css("canvas"), x, y, finger: finger)
      down.add(finger)
    } else if rng.chance(0.5) {
      tab.finger_move(css("canvas"), x, y, finger: finger)
    } else {
      tab.finger_up(finger: finger)
      down.swap_remove(finger)
    }

    steps += 1
  }
}

test "a touch of several fingers never leads the shark or plants coral, and one finger still can" {
  set_time_limit(8m)
  tab = open_lagoon(has_touch_screen: true)
  room = capacity(tab)
  var rng = random.new(1)
  for _ in 0..12 {
    fumble(tab, edit rng)
    wait(200ms)
    expect is_on(tab, "Let the shark roam") and capacity(tab) == room

    hold(tab, [(290, 180), (200, 180)], by: :finger, unit: :pixels)
    if rng.chance(0.5) { let_go(tab, by: :finger) } else { tab.cancel_touch() }
    wait(200ms)
    expect not is_on(tab, "Let the shark roam")
    tab.press("r")
  }
}

test "with Rock, a drag lays a ridge from where it began, and one tap lifts it" {
  set_time_limit(8m)
  tab = open_lagoon()
  tab.press("4")
  expect is_on(tab, "Lay rock") and tab.is_visible("Drag to lay a ridge.")
  drag(tab, [(29, 15), (29, 15.2), (29, 19), (29, 27)])
  watch_for(tab, 100ms)
  expect is_on(tab, "Let the shark roam")
  for y in [14.7, 20.5, 27.3] { expect count_around(tab, 29, y, 0.15, is_stone) >= 20 }
  expect count_around(tab, 29, 28.7, 0.15, is_stone) == 0

  tab.press("2")
  tap_at(tab, 29, 17)
  watch_for(tab, 2s)
  for y in [14.7, 20.5, 27.3] { expect count_around(tab, 29, y, 0.15, is_stone) == 0 }
}

test "a ridge through coral says why it has a gap just once, and each refused tap says why" {
  set_time_limit(8m)
  tab = open_lagoon()
  tab.click("Lay rock")
  drag(tab, [(16, 28), (20, 28), (22, 28), (24, 28), (28, 28)])
  wait(100ms)
  expect tab.count(css(".toast")) == 1
    and tab.is_visible("Rock can't lie that close to a coral head.")

  tap_at(tab, 13.9, 16.5)
  tab.press("1")
  tap_at(tab, 13.1, 28)
  wait(100ms)
  expect tab.count(css(".toast")) == 3 and tab.is_visible("That's too close to rock.")
}

test "a pinch lays no rock, though its first finger moves before the second lands" {
  set_time_limit(8m)
  tab = open_lagoon(has_touch_screen: true)
  canvas = css("canvas")
  tab.press("4")
  drag(tab, [(29, 22), (26, 22)], by: :finger)

  hold(tab, [(29, 18), (26, 18)], by: :finger)
  tab.finger_down(canvas, 100, 180, finger: 2)
  tab.finger_move(canvas, 230, 180)
  tab.finger_up(finger: 2)
  tab.finger_move(canvas, 200, 180)
  tab.finger_up()
  watch_for(tab, 100ms)
  for x in [28.0, 24.5, 21.0] { expect count_around(tab, x, 18, 0.15, is_stone) == 0 }
  expect count_around(tab, 28, 22, 0.15, is_stone) >= 20
}

// ## Carrying a head

// The first screen has a large head at (22, 28), which is 1.8 m in radius.
test "with Lift, an outline follows a drag, and the head moves there when it's let go in a pause" {
  set_time_limit(8m)
  tab = open_lagoon()
  for key in ["p", "2"] { tab.press(key) }
  watch_for(tab, 400ms)
  figures = tally(tab)
  hold(tab, [(23, 28), (26, 26), (30, 20)])
  watch_for(tab, 100ms)
  expect count_on_outline(tab, 29, 20, 1.8) == 12
  expect count_around(tab, 22, 28, 0.45, is_coral) >= 8
  expect count_around(tab, 29, 20, 0.45, is_coral) == 0

  let_go(tab)
  watch_for(tab, 100ms)
  expect count_on_outline(tab, 29, 20, 1.8) == 0
  expect count_around(tab, 22, 28, 0.45, is_sand) >= 12  // The fish in the open are still there.
  expect count_around(tab, 29, 20, 0.45, is_coral) >= 8
  expect tally(tab) == figures and is_on(tab, "Let the shark roam")
}

test "a refused move says why, and other drags lead the shark and move no head" {
  set_time_limit(8m)
  tab = open_lagoon()
  for key in ["p", "4"] { tab.press(key) }
  tap_at(tab, 29, 20)
  tab.press("2")
  drag(tab, [(22, 28), (33, 25)])
  wait(100ms)
  expect tab.is_visible("That's too close to another coral head.")
  drag(tab, [(22, 28), (29, 22.5)])
  wait(100ms)
  expect tab.is_visible("That's too close to rock.") and is_on(tab, "Let the shark roam")

  for (key, from) in [("2", 14.0), ("1", 22.0), ("3", 22.0)] {
    for pressed in ["r", key] { tab.press(pressed) }
    drag(tab, [(from, 28), (30, 28)])
    wait(100ms)
    expect not is_on(tab, "Let the shark roam")
  }

  watch_for(tab, 100ms)
  expect count_around(tab, 22, 28, 0.45, is_coral) >= 8
}

// This window shows the lagoon on its side, at 9.375 pixels to the meter.
test "on a phone, a nudge of a meter moves a head, and a tap that slips 2 pixels lifts it" {
  set_time_limit(8m)
  tab = open_lagoon(has_touch_screen: true)
  tab.resize(375, 553)
  for key in ["p", "2"] { tab.press(key) }
  wait(100ms)
  hold(tab, [(22, 28), (23, 28)], by: :finger)
  watch_for(tab, 100ms)
  expect count_on_outline(tab, 23, 28, 1.8) == 12
  let_go(tab, by: :finger)
  wait(100ms)
  expect capacity(tab) == 221

  drag(tab, [(23, 28), (23 + 2 / 9.375, 28)], by: :finger)
  wait(100ms)
  expect capacity(tab) == 181
}

type Interruption = second_finger | canceled_touch | other_tool

test "a second finger, a canceled touch or another tool leaves the head where it was" {
  set_time_limit(8m)
  tab = open_lagoon(has_touch_screen: true)
  tab.press("p")
  for interruption in Interruption.all {
    tab.press("2")
    hold(tab, [(22, 28), (26, 28)], by: :finger)
    match interruption {
      :second_finger => {
        tab.finger_down(css("canvas"), 100, 180, finger: 2)
        tab.finger_up(finger: 2)
        let_go(tab, by: :finger)
      }
      :canceled_touch => tab.cancel_touch()
      :other_tool => {
        tab.press("1")
        move_to(tab, 27, 28, by: :finger)
        let_go(tab, by: :finger)
      }
    }

    watch_for(tab, 100ms)
    expect count_around(tab, 22, 28, 0.45, is_coral) >= 8
      and count_on_outline(tab, 26, 28, 1.8) == 0
    expect is_on(tab, "Let the shark roam")
  }

  // Left alone, one finger does carry it, and a nudge of a meter is no tap.
  tab.press("2")
  hold(tab, [(23, 28), (24, 28.5)], by: :finger)
  watch_for(tab, 100ms)
  expect count_on_outline(tab, 23, 28.5, 1.8) == 12
  move_to(tab, 30, 20, by: :finger)
  let_go(tab, by: :finger)
  watch_for(tab, 100ms)
  expect count_around(tab, 29, 20, 0.45, is_coral) >= 8
}

// ## Tools, keys and drags together

test "a drag belongs to the tool that was on at its press" {
  set_time_limit(8m)
  tab = open_lagoon()
  tab.press("p")
  for (key, from, to) in [("2", (22.0, 28.0), (26.0, 28.0)), ("4", (29, 15), (29, 20))] {
    tab.press(key)
    hold(tab, [from])
    tab.press("1")
    move_to(tab, to.0, to.1)
    let_go(tab)
  }

  watch_for(tab, 100ms)
  expect count_around(tab, 26, 28, 0.45, is_coral) >= 8
  expect count_around(tab, 22, 28, 0.45, is_sand) >= 12  // The fish in the open are still there.
  for y in [15.0, 17.5, 20] { expect count_around(tab, 29, y, 0.15, is_stone) >= 20 }
  expect tally(tab).room_left == 221 and is_on(tab, "Let the shark roam")
}

test "a canceled touch keeps its ridge, and ends it" {
  set_time_limit(8m)
  tab = open_lagoon(has_touch_screen: true)
  for key in ["p", "4"] { tab.press(key) }
  hold(tab, [(29, 15), (29, 20)], by: :finger)
  tab.cancel_touch()
  tab.press("left")
  watch_for(tab, 100ms)
  for y in [15.0, 17.5, 20] { expect count_around(tab, 29, y, 0.15, is_stone) >= 20 }
  expect count_around(tab, 27.3, 20, 0.1, is_stone) == 0 and not is_on(tab, "Let the shark roam")
}

// The shark starts at about (41.6, 19.5), and a small head is 1.3 m in radius.
test "a drag takes over from a move that the keys have begun" {
  set_time_limit(8m)
  tab = open_lagoon()
  for key in ["p", "t", "2", "d", "up", "up"] { tab.press(key) }
  watch_for(tab, 100ms)
  expect count_on_outline(tab, 41.5, 17.45, 1.3) == 12

  drag(tab, [(30, 18), (20, 18)])
  watch_for(tab, 100ms)
  expect count_on_outline(tab, 41.5, 17.45, 1.3) == 0 and tally(tab).room_left == 242
  expect count_around(tab, 41.5, 19.4, 0.2, is_coral) >= 5

  tab.press("r")
  wait(100ms)
  expect is_on(tab, "Let the shark roam")
  tab.press("up")
  wait(100ms)
  expect not is_on(tab, "Let the shark roam")
}

test "boulders may lie on one another, and each takes a tap to lift" {
  set_time_limit(8m)
  tab = open_lagoon()
  tab.press("p")
  for (keys, room_left) in [("4 4 2 1", 221), ("2 1", 242)] {
    for key in keys.words() {
      tab.press(key)
      tap_at(tab, 29, 18)
    }

    wait(100ms)
    expect tally(tab).room_left == room_left
    expect tab.count(css(".toast")) == 1 and tab.is_visible("That's too close to rock.")
  }
}

// ## Clicks that were meant for something else

// It's paused, with this tool on.
fn open_wide(tool_key: Str) -> BrowserTab {
  tab = open_lagoon()
  tab.resize(1280, 720)
  for key in ["p", tool_key] { tab.press(key) }
  tab
}

// The pixel of the window that a click on it lands on.
fn middle_of(tab: BrowserTab, target: Str) -> (F64, F64) {
  box = tab.bounding_box(target)
  (box.x + box.width / 2, box.y + box.height / 2)
}

test "a double click on a Reefs item or on the help's button plants and lifts nothing" {
  set_time_limit(8m)
  (key, opener, closer, room) = each(
    ("2", "Rearrange the reefs", "Patch reefs", 223),
    ("1", "Rearrange the reefs", "Open meadow", 0),
    ("1", "How it works", "Back to the lagoon", 221),
  )
  tab = open_wide(key)
  tab.click(opener)
  tab.double_click(closer)
  wait(100ms)
  expect capacity(tab) == room
}

test "a double click on a Reefs item sets no boulder, so a head can be planted there" {
  set_time_limit(8m)
  tab = open_wide("4")
  tab.click("Rearrange the reefs")
  (x, y) = middle_of(tab, "Open meadow")
  tab.double_click("Open meadow")
  wait(1s)
  tab.press("1")
  tap_at(tab, x, y, unit: :pixels)
  wait(100ms)
  expect capacity(tab) > 0 and tab.count(css(".toast")) == 0
}

test "after a choice from Reefs, a click that's a second later or elsewhere counts" {
  set_time_limit(8m)
  tab = open_wide("1")
  tab.click("Rearrange the reefs")
  (x, y) = middle_of(tab, "Open meadow")
  tab.click("Open meadow")
  wait(1s)
  tap_at(tab, x, y, unit: :pixels)
  wait(100ms)
  expect capacity(tab) > 0

  tab.click("Rearrange the reefs")
  tab.click("Open meadow")
  move_to(tab, 20, 20)
  tab.double_click(css("canvas"))

  // A medium head can grow just once more.
  tap_at(tab, 20, 20)
  wait(100ms)
  expect tab.count(css(".toast")) == 0
  tap_at(tab, 20, 20)
  wait(100ms)
  expect tab.is_visible("That head is fully grown.")
}

// Each way to click something that then goes, and leaves the lagoon under the pointer.
type Closer = reefs_item | beside_reefs | help_button | beside_help | fish_card | notice

// Brings it up, and returns what to click, and which pixel of that. The taps land on a large head.
fn bring_up(tab: BrowserTab, closer: Closer) -> (Text, F64, F64) {
  match closer {
    :reefs_item | :beside_reefs => tab.click("Rearrange the reefs")
    :help_button | :beside_help => tab.press("?")
    :fish_card => {
      tab.press("3")
      tap_at(tab, 22, 28)
      tab.press("1")
    }
    :notice => tap_at(tab, 22, 28)
  }

  wait(1s)
  match closer {
    :reefs_item => ("Patch reefs", 20, 10)
    :beside_reefs => (css(".floating-backdrop"), 200, 160)
    :help_button => ("Back to the lagoon", 20, 10)
    :beside_help => (css("dialog"), -100, 200)
    :fish_card => ("Stop watching", 10, 10)
    :notice => (css(".toast button"), 10, 10)
  }
}

// With Plant, any tap that reaches the lagoon changes one of these.
fn capacity_and_notices(tab: BrowserTab) -> (Int, Int) { (capacity(tab), tab.count(css(".toast"))) }

test "wherever a click or a tap closes something, the lagoon takes none there for half a second" {
  set_time_limit(8m)
  by = each(Pointer.mouse, :finger)
  tab = open_lagoon()
  tab.resize(1280, 900)
  tab.press("p")
  for closer in Closer.all {
    (target, x, y) = bring_up(tab, closer)
    box = tab.bounding_box(target)
    tap_on(tab, target, (x, y), by: by)
    wait(200ms)
    before = capacity_and_notices(tab)
    for counts in [false, false, true] {
      tap_at(tab, box.x + x + 2, box.y + y - 2, by: by, unit: :pixels)
      wait(200ms)
      expect (closer, capacity_and_notices(tab) != before) == (closer, counts)
    }

    wait(3s)
  }
}

test "a double click beside the menu or the help doesn't press the button that's behind it" {
  set_time_limit(8m)
  tab = open_lagoon()
  tab.resize(1280, 900)
  tab.press("p")
  for closer in [Closer.beside_reefs, :beside_help] {
    for button in tab.bounding_boxes(css("[aria-label=More] button")) {
      (target, _, _) = bring_up(tab, closer)
      box = tab.bounding_box(target)
      tab.point_at(target, button.x + 10 - box.x, button.y + 30 - box.y)
      tab.double_click(target)
      expect tab.count(css("[role=menu], dialog")) == 0 and not is_on(tab, "Fear map")
    }
  }
}
