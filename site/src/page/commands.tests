import test_tabs { BrowserTab, css, wait }
import ../toy { Input }
import ./helpers {
  capacity, count_around, count_on_ring, is_coral, is_on, is_route, is_shadow, is_stone,
  open_lagoon, watch_for,
}

with test_tabs

test "holding P a moment too long still pauses" {
  set_time_limit(8m)
  tab = open_lagoon()
  tab.key_down("p")
  tab.key_repeat("p")
  tab.key_up("p")
  expect is_on(tab, "Pause")
}

// Which buttons are on, how much coral there is, and how many notices and dialogs show.
fn settings_of(tab: BrowserTab) -> List<Int> {
  wait(100ms)
  [tab.count(css("[aria-pressed=true]")), capacity(tab), tab.count(css(".toast, dialog"))]
}

test "no key's repeat undoes its switch, or changes the coral again" {
  set_time_limit(8m)
  tab = open_lagoon()
  for command in Command.all {
    tab.press("1")
    keys = command.keys.split('+').list()
    for key in keys { tab.key_down(key) }
    after_press = settings_of(tab)
    tab.key_repeat(keys[keys.size - 1])
    expect (command, settings_of(tab)) == (command, after_press)
    for key in keys { tab.key_up(key) }
  }
}

test "holding an arrow keeps the shark going that way" {
  set_time_limit(8m)
  tab = open_lagoon()
  tab.key_down("left")
  for _ in 0..14 {
    wait(500ms)
    tab.key_repeat("left")
  }

  // One press takes it 9 m, from 42 m across.
  watch_for(tab, 0s)
  expect count_on_ring(tab, 17.5, 19, 0.3, is_shadow) > 0
}

// The head at (36, 25) is 4 m right of the window's middle, and 5 m below it.
test "the keys zoom in, look around and zoom out" {
  set_time_limit(8m)
  tab = open_lagoon()
  for _ in 0..2 { tab.press("i") }
  watch_for(tab, 100ms)
  expect count_around(tab, 410, 312, 5, is_coral, unit: :pixels) >= 8

  for key in ["shift+right", "shift+right", "shift+down", "shift+down", "shift+down"] {
    tab.press(key)
  }

  watch_for(tab, 100ms)
  expect count_around(tab, 282, 192, 5, is_coral, unit: :pixels) >= 8
  expect is_on(tab, "Let the shark roam")

  for _ in 0..2 { tab.press("o") }
  watch_for(tab, 100ms)
  expect count_around(tab, 22, 28, 0.45, is_coral) >= 8
}

// The shark starts at about (41.6, 19.5), and the pause keeps it there.
test "the keys draw a route with a corner in it" {
  set_time_limit(8m)
  tab = open_lagoon()
  tab.press("p")
  tab.press("d")
  for key in ["left", "left", "left", "left", "down", "down", "d"] { tab.press(key) }
  watch_for(tab, 100ms)
  expect count_around(tab, 33, 19.5, 0.1, is_route) > 0
  expect count_around(tab, 29.6, 23, 0.1, is_route) > 0
}

test "the keys set a boulder, and draw a ridge until another tool is chosen" {
  set_time_limit(8m)
  tab = open_lagoon()
  for key in ["p", "4", "d", "up", "up", "up", "right", "right", "1", "left", "p"] {
    tab.press(key)
  }

  wait(2s)
  for key in ["4", "t", "a"] { tab.press(key) }
  watch_for(tab, 5s)
  expect count_around(tab, 41.6, 18, 0.15, is_stone) >= 20
  expect count_around(tab, 43.5, 16.5, 0.15, is_stone) >= 20
  expect count_on_ring(tab, 35, 19, 0.3, is_stone) >= 20
}

test "the keys carry a head, as Lift's hint says" {
  set_time_limit(8m)
  tab = open_lagoon()
  for key in ["t", "p", "2"] { tab.press(key) }
  expect tab.is_visible(
    "Drag a head to move it, or use D and the arrows when the shark is over it."
  )
  for key in ["d", "up", "up", "up", "right", "d"] { tab.press(key) }
  tab.press("p")
  watch_for(tab, 2s)
  expect count_around(tab, 42.5, 16.4, 0.3, is_coral) >= 8
  expect is_on(tab, "Let the shark roam")
}

// A new kind of input doesn't compile until this says how it's given without a pointer.
fn keys_for(input: Input) -> List<Text> {
  match input {
    :tap(_, _) | :tap_shark(_) => ["t"]
    :pull(_) | :drag(_, _) | :let_go | :start_or_end(_) => ["d", "left", "right", "up", "down"]
    :put_away(_) => ["1", "2", "3", "4"]
    :take_back => []  // Only a finger can start a drag by mistake.
    :steer(_) => ["left", "right", "up", "down"]
    :pinch(_, _, _) => ["i", "o", "shift+left", "shift+right", "shift+up", "shift+down"]
    :set_free => ["r"]
    :send_away => ["a"]
    :stop_watching => ["escape"]
    :arrange(_) => []  // The menu has keys of its own.
  }
}

test "whatever a pointer can do has keys too" (input: Input) {
  for keys in keys_for(input) { expect Command.all.any(command => command.keys == keys) }
}
