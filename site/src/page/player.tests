import test_tabs { wait }
import ./helpers { open_lagoon, tally }

with test_tabs

test "a layout that's chosen while the GPU is away is there when it comes back" {
  set_time_limit(8m)
  tab = open_lagoon()
  tab.lose_gpu(missing_for: 1s)
  wait(200ms)
  tab.click("Rearrange the coral")
  tab.click("Open meadow")
  wait(3s)
  expect tally(tab)[5] == 0
}
