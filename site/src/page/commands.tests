import test_tabs { wait }
import ./helpers { is_on, open_lagoon }

with test_tabs

test "holding P a moment too long still pauses" {
  set_time_limit(8m)
  tab = open_lagoon()
  tab.key_down("p")
  tab.key_repeat("p")
  tab.key_up("p")
  expect is_on(tab, "Pause")
}
