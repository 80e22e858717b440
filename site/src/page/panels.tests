import test_tabs { css, wait }
import ./helpers { open_lagoon, tap_at }

with test_tabs

test "on a phone that's held sideways, a fish's card leaves the legend clear" {
  set_time_limit(8m)
  tab = open_lagoon()
  tab.click("Watch a fish")
  tap_at(tab, 14, 16.5)
  tab.resize(667, 320)
  wait(200ms)
  expect not tab.bounding_box(css(".fish-card")).overlaps(tab.bounding_box(css(".legend")))
}

test "in a window of any usual size, every panel is in view and none covers another" {
  set_time_limit(8m)
  tab = open_lagoon()
  tab.click("Watch a fish")
  tap_at(tab, 14, 16.5)
  tab.click(each("Watch a fish", "Lift coral or rock"))  // Lift has the longest hint.
  for (width, height) in [
    (320, 480), (390, 660), (521, 400), (568, 280), (667, 320), (740, 360), (821, 340), (844, 390),
    (901, 340), (1280, 720),
  ] {
    tab.resize(width, height)
    wait(100ms)
    boxes = tab.bounding_boxes(css(".heading, .tally, .fish-card, .toolbar"))
    expect boxes.size == 4
    for index, box in boxes {
      expect box.x >= 0 and box.x + box.width <= F64(width)
      expect box.y >= 0 and box.y + box.height <= F64(height)
      expect (width, boxes[..index].count(other => other.overlaps(box))) == (width, 0)
    }
  }
}
