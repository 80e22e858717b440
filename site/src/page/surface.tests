import test_tabs { css, wait }
import ./helpers { count_around, is_route, open_lagoon, watch_for }

with test_tabs

test "the shark keeps its route after a pinch, though one finger slips as they lift" {
  set_time_limit(8m)
  tab = open_lagoon(has_touch_screen: true)
  canvas = css("canvas")
  tab.finger_down(canvas, 290, 180)
  for x in [270.0, 200.0] { tab.finger_move(canvas, x, 180) }
  tab.finger_up()
  watch_for(tab, 100ms)
  expect count_around(tab, 23.5, 18, 0.05, is_route) > 0

  // This zooms in, and then all the way out again.
  tab.finger_down(canvas, 250, 300)
  tab.finger_down(canvas, 350, 300, finger: 2)
  for x in [400.0, 300.0] { tab.finger_move(canvas, x, 300, finger: 2) }
  tab.finger_up(finger: 2)
  tab.finger_move(canvas, 249, 300)
  tab.finger_up()
  watch_for(tab, 100ms)
  expect count_around(tab, 23.5, 18, 0.05, is_route) > 0
}
