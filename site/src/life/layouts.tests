import ./floor
import ./lagoon { Lagoon }

test "each layout takes the place of the last, with every head where it was meant to be" {
  layout = Layout.all[each(0..Layout.all.size)]
  var lagoon = Lagoon(1)
  lagoon.arrange(:patch_reefs)
  lagoon.arrange(layout)
  expect lagoon.reef.heads.map(head => head.at) == layout.plantings().map(planting => planting.at)
  expect lagoon.reef.heads.all(head => floor.keep_inside(head.at, 4) == head.at)
}
