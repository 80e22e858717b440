import ./floor
import ./helpers { at_peace, height_around, run_for }
import ./lagoon { Lagoon }

test "each layout takes the place of the last, with every head where it was meant to be" {
  layout = Layout.all[each(0..Layout.all.size)]
  var lagoon = Lagoon(1)
  lagoon.arrange(each(Layout.patch_reefs, :rock_garden))
  lagoon.arrange(layout)
  expect lagoon.reef.heads.map(head => head.at) == layout.plantings().map(planting => planting.at)
  expect lagoon.reef.heads.all(head => floor.keep_inside(head.at, 4) == head.at)
  expect lagoon.cover.rocks.boulders.size == if layout == :rock_garden { 78 } else { 0 }
}

test "the rock garden's star has points, and its square has corners" {
  var lagoon = at_peace()
  lagoon.arrange(:rock_garden)
  run_for(edit lagoon, 90)
  for k in 0..10 {
    at = star + direction(F32(k) * tau / 10 + tau / 4) * 3.4
    expect (height_around(lagoon, at, 0.1) < 0.5) == (k % 2 == 1)
  }

  for k in 0..8 {
    at = square + direction(F32(k) * tau / 8) * 5.6
    expect (height_around(lagoon, at, 0.1) < 0.5) == (k % 2 == 1)
  }
}
