import ./helpers { rocks_at, spot }

test "a boulder is 2 m across, and blocks only the lines that cross it" {
  rocks = rocks_at([spot(0, 0)])
  expect rocks.covers(spot(0, 99)) and not rocks.covers(spot(0, 100))
  expect rocks.covers(spot(-70, 70)) and not rocks.covers(spot(-71, 71))
  expect not rocks.is_clear(spot(-500, 99), spot(500, 99))
  expect rocks.is_clear(spot(-500, 100), spot(500, 100))
  expect rocks.is_clear(spot(500, 500), spot(71, 71))
  expect not rocks.is_clear(spot(500, 500), spot(70, 70))
}

// Places are in a square of 8 m, so that lines and boulders often meet.
fn spot_of(pair: (u8, u8)) -> Spot {
  spot(Int(pair.0) * 37 % 800 - 400, Int(pair.1) * 53 % 800 - 400)
}

// The claims measure with `blocks` too, so they'd share any mistake in it.
test "a line is clear just if a walk along it stays a meter from every boulder's middle" (
  places: [(u8, u8); 4],
  ends: [(u8, u8); 6],
) {
  middles = places.map(spot_of)
  rocks = rocks_at(middles)
  for from in ends.map(spot_of) {
    for to in ends.map(spot_of) {
      var least = F64.infinity()
      for step in 0..=500 {
        x = F64(from.x) + F64((to.x - from.x) * step) / 500
        y = F64(from.y) + F64((to.y - from.y) * step) / 500
        for middle in middles {
          least = min(least, (x - F64(middle.x)).hypot(y - F64(middle.y)))
        }
      }

      if (least - 100).abs() > 0.01 { expect rocks.is_clear(from, to) == (least > 100) }
    }
  }
}

test "a hunter could lurk within 2 m of rock, the more so the nearer, on every side" {
  (x, y) = each((1, 0), (-1, 0), (0, 1), (0, -1))
  rocks = rocks_at([spot(900, 0), spot(0, 0), spot(-900, 0)])
  expect rocks.lurking_at(spot(x * 100, y * 100)) == utmost
  expect rocks.lurking_at(spot(x * 300, y * 300)) == 0
  for far in 101..=300 {
    near = far - 1
    expect rocks.lurking_at(spot(x * far, y * far)) < rocks.lurking_at(spot(x * near, y * near))
  }
}

test "a 201st boulder is refused, until a piece is lifted" {
  var rocks = Rocks()
  for k in 0..200 {
    rocks.set(Boulder { at: spot(k * 37 % 200, k), piece: k / 50 })
  }

  extra = Boulder { at: spot(0, 0), piece: 9 }
  expect rocks.set(extra) fails TooMuchRock {}

  rocks.lift(2)
  rocks.set(extra)
  expect rocks.boulders.size == 151
}
