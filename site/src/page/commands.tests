import test_tabs { BrowserTab, css, wait }
import ./helpers { count_on_ring, is_on, is_shadow, open_lagoon, tally, watch_for }

with test_tabs

test "holding P a moment too long still pauses" {
  set_time_limit(8m)
  tab = open_lagoon()
  tab.key_down("p")
  tab.key_repeat("p")
  tab.key_up("p")
  expect is_on(tab, "Pause")
}

// Which buttons are on, how much coral there is, and how many notices and dialogs show.
fn settings_of(tab: BrowserTab) -> List<Int> {
  wait(100ms)
  [tab.count(css("[aria-pressed=true]")), tally(tab)[5], tab.count(css(".toast, dialog"))]
}

test "no key's repeat undoes its switch, or changes the coral again" {
  set_time_limit(8m)
  tab = open_lagoon()
  for command in Command.all {
    tab.press("1")
    tab.key_down(command.keys)
    after_press = settings_of(tab)
    tab.key_repeat(command.keys)
    expect (command, settings_of(tab)) == (command, after_press)
    tab.key_up(command.keys)
  }
}

test "holding an arrow keeps the shark going that way" {
  set_time_limit(8m)
  tab = open_lagoon()
  tab.key_down("left")
  for _ in 0..14 {
    wait(500ms)
    tab.key_repeat("left")
  }

  // One press takes it 9 m, from 42 m across.
  watch_for(tab, 0s)
  expect count_on_ring(tab, 17.5, 19, 0.3, is_shadow) > 0
}
