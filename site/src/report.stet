// The figures that the page shows beside the picture.
import ./life/lagoon { Lagoon }
import ./life/shark { Orders }

// Grass is in grams, and `room` is how many fish all of the holes can hold.
pub data Report {
  grown: Int,
  standing: Int,
  eaten: Int,
  swimming: Int,
  hiding: Int,
  room: Int,
  orders: Orders,
}

pub fn Report.of(lagoon: Lagoon) -> Report {
  claim result.grown == result.standing + result.eaten

  Report {
    grown: lagoon.grass.grown,
    standing: lagoon.grass.standing(),
    eaten: lagoon.grass.eaten,
    swimming: lagoon.swimmers.size,
    hiding: lagoon.reef.heads.sum(head => head.guest_count()),
    room: lagoon.reef.capacity(),
    orders: lagoon.shark.orders,
  }
}
