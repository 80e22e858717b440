import shading { vec2 }
import ./helpers { all_fish, halo_radius, height_around, run_for }
import ./reef { Refusal }

const middle = vec2(26, 18)

// An empty lagoon, which the shark has left.
fn at_peace() -> Lagoon {
  var lagoon = Lagoon(1)
  lagoon.shark.send_away()
  run_for(edit lagoon, 15)
  lagoon
}

test "fish mow a halo that widens as they get hungry, and leave the far meadow alone" {
  var lagoon = at_peace()
  lagoon.plant(middle, :medium)
  run_for(edit lagoon, 10)
  early = halo_radius(lagoon, middle)
  run_for(edit lagoon, 80)
  expect 2 < early < halo_radius(lagoon, middle) - 0.8
  expect height_around(lagoon, middle, 2.5) < 0.1
  expect height_around(lagoon, middle, 7) == 1
}

test "two halos join by a corridor, when they're too far apart to touch" {
  var lagoon = at_peace()
  lagoon.plant(middle - vec2(5.5, 0), :medium)
  lagoon.plant(middle + vec2(5.5, 0), :medium)
  run_for(edit lagoon, 90)
  expect height_around(lagoon, middle, 0.4) < 0.2
  expect height_around(lagoon, middle + vec2(0, 3.5), 0.4) > 0.8
  expect height_around(lagoon, middle - vec2(11, 0), 0.3) > 0.8
}

test "a halo is stunted on the side that faces murky water" {
  var lagoon = at_peace()
  bank = vec2(50.5, 29)
  lagoon.plant(bank, :medium)
  run_for(edit lagoon, 60)
  expect height_around(lagoon, bank - vec2(3.7, 0), 0.3) < 0.2
  expect height_around(lagoon, bank + vec2(3.7, 0), 0.3) > 0.8
}

test "a head can't be planted on another" {
  var lagoon = at_peace()
  lagoon.plant(middle, :small)
  expect lagoon.plant(middle + vec2(3, 0), :small) fails Refusal.too_close
  expect lagoon.reef.heads.size == 1
}

// A lone head, with a halo that has had time to open.
fn with_halo() -> Lagoon {
  var lagoon = at_peace()
  lagoon.plant(middle, :medium)
  run_for(edit lagoon, 60)
  lagoon
}

test "the fish hide from the shark, and come out again when it has gone" {
  var lagoon = with_halo()
  everyone = lagoon.swimmers.size
  lagoon.shark.lead(middle)
  run_for(edit lagoon, 12)
  expect lagoon.swimmers.is_empty() and all_fish(lagoon).size == everyone

  lagoon.shark.send_away()
  run_for(edit lagoon, 12)
  expect lagoon.swimmers.size == everyone
}

test "a halo grows over while the shark circles it, and is mown again afterward" {
  var lagoon = with_halo()
  lagoon.shark.lead(middle)
  run_for(edit lagoon, 80)
  expect height_around(lagoon, middle, 2.5) > 0.9

  lagoon.shark.send_away()
  run_for(edit lagoon, 100)
  expect height_around(lagoon, middle, 2.5) < 0.1
}

test "the side of a halo where the shark keeps being seen grows over, and the far side doesn't" {
  var lagoon = with_halo()
  for _ in 0..5 {
    lagoon.shark.lead(middle + vec2(7, 0))
    run_for(edit lagoon, 7)
    lagoon.shark.lead(middle + vec2(24, 0))
    run_for(edit lagoon, 20)
  }

  expect height_around(lagoon, middle + vec2(3.4, 0), 0.3) > 0.7
  expect height_around(lagoon, middle - vec2(3.4, 0), 0.3) < 0.2
}

test "when too many fish dash for the holes at once, the rest are turned away and stay outside" {
  var lagoon = with_halo()
  room = lagoon.reef.heads[0].capacity()
  for id in 100..110 {
    lagoon.swimmers.push(Fish(id, :convict, middle, edit lagoon.rng))
  }

  lagoon.shark.lead(middle)
  var most_hidden = 0, was_stranded = false
  for _ in 0..400 {
    lagoon.tick()
    most_hidden = max(most_hidden, all_fish(lagoon).count(one => one.errand is :hiding))
    was_stranded = was_stranded or lagoon.swimmers.any(one => one.errand is :stranded(_))
  }

  expect most_hidden == room and was_stranded
}
