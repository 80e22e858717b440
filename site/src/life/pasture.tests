import ./helpers { mow }

test "cropped grass is bare just where it was bitten, and grows back within a minute" {
  var grass = Meadow()
  at = vec2(20, 10)
  var eaten = 0
  for _ in 0..5 { eaten += mow(edit grass, at) }
  expect eaten == grass.eaten > 0
  expect height_at(grass, at) == 0
  expect height_at(grass, vec2(21, 10)) == 1 and height_at(grass, vec2(10, 20)) == 1

  for tick in 0..600 { grow(edit grass, tick, Rocks()) }
  expect 0.2 < height_at(grass, at) < 0.4
  for tick in 600..1800 { grow(edit grass, tick, Rocks()) }
  expect grass.standing() == Meadow().standing()
}

test "a bite at an edge doesn't wrap round to the other side" {
  var grass = Meadow()
  expect mow(edit grass, vec2(0, 20)) > 0 and mow(edit grass, vec2(64, 40)) > 0
  expect height_at(grass, vec2(63.9, 19.9)) == 1
}

test "a bite crops all the grass within half a meter, and none that's over 60 cm away" (
  x: u8,
  y: u8,
) {
  at = vec2(20, 10) + vec2(F32(x), F32(y)) / 255
  var grass = Meadow()
  _ = mow(edit grass, at)
  for row in 34..50 {
    for column in 74..90 {
      center = (vec2(F32(column), F32(row)) + 0.5) / 4
      distance = (center - at).length()
      if distance < 0.5 { expect height_at(grass, center) < 1 }
      if distance > 0.6 { expect height_at(grass, center) == 1 }
    }
  }
}

// The claim on a fish's bite places each cell by `center_of`, so it would share a mistake in that.
test "a cell's center is in the middle of that cell" {
  expect center_of(0) == vec2(0.125, 0.125)
  expect center_of(cell_count - 1) == vec2(63.875, 39.875)
  for cell in 0..cell_count { expect cell_at(center_of(cell)) == cell }
}
