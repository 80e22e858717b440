test "a bite takes only what's there, and grass regrows only to its full height" {
  var meadow = Meadow()
  full = meadow.standing()
  expect meadow.bite(7, 200) == 200
  expect meadow.bite(7, 200) == 50
  expect meadow.bite(7, 200) == 0

  meadow.grow(7, 30)
  meadow.grow(8, 30)
  expect (meadow.grown, meadow.standing(), meadow.eaten) == (full + 30, full - 220, 250)
}
