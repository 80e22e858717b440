import shading { vec2 }
import ./helpers { halo_radius, height_around, run_for }
import ./reef { Refusal }

const middle = vec2(26, 18)

test "fish mow a halo that widens as they get hungry, and leave the far meadow alone" {
  var lagoon = Lagoon(1)
  lagoon.plant(middle, :medium)
  run_for(edit lagoon, 10)
  early = halo_radius(lagoon, middle)
  run_for(edit lagoon, 80)
  expect 2 < early < halo_radius(lagoon, middle) - 0.8
  expect height_around(lagoon, middle, 2.5) < 0.1
  expect height_around(lagoon, middle, 7) == 1
}

test "two halos join by a corridor, when they're too far apart to touch" {
  var lagoon = Lagoon(1)
  lagoon.plant(middle - vec2(5.5, 0), :medium)
  lagoon.plant(middle + vec2(5.5, 0), :medium)
  run_for(edit lagoon, 90)
  expect height_around(lagoon, middle, 0.4) < 0.2
  expect height_around(lagoon, middle + vec2(0, 3.5), 0.4) > 0.8
  expect height_around(lagoon, middle - vec2(11, 0), 0.3) > 0.8
}

test "a halo is stunted on the side that faces murky water" {
  var lagoon = Lagoon(1)
  bank = vec2(50.5, 29)
  lagoon.plant(bank, :medium)
  run_for(edit lagoon, 60)
  expect height_around(lagoon, bank - vec2(3.7, 0), 0.3) < 0.2
  expect height_around(lagoon, bank + vec2(3.7, 0), 0.3) > 0.8
}

test "a head can't be planted on another" {
  var lagoon = Lagoon(1)
  lagoon.plant(middle, :small)
  expect lagoon.plant(middle + vec2(3, 0), :small) fails Refusal.too_close
  expect lagoon.reef.heads.size == 1
}
