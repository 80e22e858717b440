import test_tabs { css, wait }
import ./helpers { open_lagoon, tap_at }

with test_tabs

test "on a phone that's held sideways, a fish's card leaves the legend clear" {
  set_time_limit(8m)
  tab = open_lagoon()
  tab.click("Watch a fish")
  tap_at(tab, 14, 16.5)
  tab.resize(667, 320)
  wait(200ms)
  expect not tab.bounding_box(css(".fish-card")).overlaps(tab.bounding_box(css(".legend")))
}
