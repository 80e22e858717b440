expect Spot { x: 100, y: -100 }.distance_to(Spot { x: -200, y: 300 }) == 500

// The claims measure with `distance_to` too, so they'd share any mistake in it.
test "a distance is the straight line, rounded down to a centimeter" (
  from: (i16, i16),
  to: (i16, i16),
) {
  distance = Spot { x: from.0, y: from.1 }.distance_to(Spot { x: to.0, y: to.1 })
  square = (Int(from.0) - to.0).pow(2) + (Int(from.1) - to.1).pow(2)
  expect distance.pow(2) <= square < (distance + 1).pow(2)
}
