import test_tabs { wait }
import ./helpers {
  capacity, count_around, drag, is_coral, is_route, is_sand, open_lagoon, tap_at, watch_for,
}

with test_tabs

test "a layout that's chosen while the GPU is away is there when it comes back" {
  set_time_limit(8m)
  tab = open_lagoon()
  tab.lose_gpu(missing_for: 1s)
  wait(200ms)
  tab.click("Rearrange the reefs")
  tab.click("Open meadow")
  wait(3s)
  expect capacity(tab) == 0
}

test "taps, drags and keys all take effect in order, however long the GPU is away" {
  set_time_limit(8m)
  tab = open_lagoon()
  tab.lose_gpu(missing_for: 3s)
  wait(each(200ms, 2500ms))
  tab.press("2")
  tap_at(tab, 22, 28)
  tab.press("1")
  tap_at(tab, 8, 7)
  tab.press("t")

  // The second route takes the first one's place only if the first was let go.
  for y in [25.0, 23.0] { drag(tab, [(14, y), (12, y), (5, y)]) }

  watch_for(tab, 5s)
  expect count_around(tab, 8, 7, 0.3, is_coral) >= 8
  expect count_around(tab, 41.5, 19.4, 0.3, is_coral) >= 5
  expect count_around(tab, 22, 28, 0.45, is_sand) >= 12
  expect count_around(tab, 8.5, 23, 0.05, is_route) > 0
  expect count_around(tab, 8.5, 25, 0.05, is_route) == 0
}
