import test_tabs { BrowserTab, css, role, wait }
import ./helpers { capacity, count_around, is_coral, is_on, open_lagoon, tally, watch_for }

with test_tabs

const reefs = "Rearrange the reefs"

// Presses a key until the focus reaches a control, and then presses Enter.
fn enter(tab: BrowserTab, control: Str, key: Str) {
  for _ in 0..15 {
    if tab.is_focused(control) { break }
    tab.press(key)
  }

  expect tab.is_focused(control)
  tab.press("enter")
}

fn choose(tab: BrowserTab, layout: Str, by_keys: Bool) {
  if by_keys {
    enter(tab, reefs, "tab")
    enter(tab, layout, "down")
  } else {
    tab.click(reefs)
    tab.click(layout)
  }
}

// The shark starts at about (41.6, 19.5), and the pause keeps it there.
test "after a choice from Reefs, the arrows carry a head and steer, and the keys can choose again" {
  set_time_limit(8m)
  by_keys = each(false, true)
  tab = open_lagoon()
  tab.press("p")
  choose(tab, "Open meadow", by_keys)
  for key in ["t", "2", "d", "up", "up", "up", "d"] {
    tab.press(key)
    expect tab.count(css("[role=menu]")) == 0
  }

  tab.press("p")
  watch_for(tab, 2s)
  expect count_around(tab, 41.5, 16.4, 0.3, is_coral) >= 8
  expect count_around(tab, 41.5, 19.4, 0.3, is_coral) == 0 and is_on(tab, "Let the shark roam")

  tab.press("down")
  wait(100ms)
  expect not is_on(tab, "Let the shark roam")

  // Necklace has ten small heads, which each hold at least 12 fish.
  choose(tab, "Necklace", true)
  wait(100ms)
  expect capacity(tab) >= 120
}

test "if Reefs is closed with no choice, up opens it again, and left steers the shark" {
  set_time_limit(8m)
  tab = open_lagoon()
  tab.press("p")
  tab.click(reefs)
  for (key, menus, roams) in [("up", 1, true), ("left", 0, false)] {
    tab.press("escape")
    expect tab.count(css("[role=menu]")) == 0
    tab.press(key)
    wait(100ms)
    expect (tab.count(css("[role=menu]")), is_on(tab, "Let the shark roam")) == (menus, roams)
    expect tally(tab).room_left == 221
  }
}

fn expect_arrows_to_steer(tab: BrowserTab, after: Str) {
  for arrow in ["up", "down", "left", "right"] {
    for key in ["r", arrow] { tab.press(key) }
    wait(100ms)
    expect (after, arrow, is_on(tab, "Let the shark roam")) == (after, arrow, false)
  }
}

test "all four arrows steer the shark after any button or any choice, by mouse or keys" {
  set_time_limit(8m)
  by_keys = each(false, true)
  tab = open_lagoon()
  tab.press("p")
  for layout in Layout.all {
    choose(tab, layout.title, by_keys)
    expect_arrows_to_steer(tab, layout.title)
  }

  buttons = Command.all.filter(command => tab.count(role(:button, command.label)) == 1)
  expect buttons.size + 1 == tab.count(css(".toolbar button"))  // The other is Reefs.
  for command in buttons {
    if by_keys { enter(tab, command.label, "tab") } else { tab.click(command.label) }
    if command == :help { tab.click("Back to the lagoon") }
    expect_arrows_to_steer(tab, command.label)
  }
}
