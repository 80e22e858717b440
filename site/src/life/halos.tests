// The shapes that grazing leaves in the meadow.
import shading { vec2 }
import ./body { ticks_per_second }
import ./helpers {
  at_peace, halo_radius, height_around, lay, middle, run_for, tick_soundly, wall_at, with_halo,
}
import ./lagoon { Lagoon }
import ./pasture
import ./reef { Stage }

// ## Halos and corridors

test "fish mow a halo that widens as they get hungry, and leave the far meadow alone" {
  var lagoon = at_peace()
  lagoon.plant(middle, :medium)
  run_for(edit lagoon, 10)
  early = halo_radius(lagoon, middle)
  run_for(edit lagoon, 80)
  expect 2 < early < halo_radius(lagoon, middle) - 0.8
  expect height_around(lagoon, middle, 2.5) < 0.1
  expect height_around(lagoon, middle, 7) == 1
}

test "two halos join by a corridor, when they're too far apart to touch" {
  var lagoon = at_peace()
  lagoon.plant(middle - vec2(5.5, 0), :medium)
  lagoon.plant(middle + vec2(5.5, 0), :medium)
  run_for(edit lagoon, 90)
  expect height_around(lagoon, middle, 0.4) < 0.2
  expect height_around(lagoon, middle + vec2(0, 3.5), 0.4) > 0.8
  expect height_around(lagoon, middle - vec2(11, 0), 0.3) > 0.8
}

test "a move closes the gap between two halos, and the old halo grows over" {
  set_time_limit(2m)
  var lagoon = at_peace(each(1..=3))
  for x in [F32(20), 36] { lagoon.plant(vec2(x, 20), :medium) }
  (gap, far_side) = ([vec2(26, 20), vec2(28, 20)], vec2(39.5, 20))
  run_for(edit lagoon, 60)
  expect gap.all(at => height_around(lagoon, at, 0.2) == 1)
  expect height_around(lagoon, far_side, 0.2) < 0.2

  lagoon.move(1, vec2(32, 20))
  run_for(edit lagoon, 75)
  expect gap.all(at => height_around(lagoon, at, 0.2) < 0.2)
  expect height_around(lagoon, far_side, 0.2) > 0.9
}

// ## Where a hunter could lurk

test "a halo is stunted on the side that faces murky water" {
  var lagoon = at_peace()
  bank = vec2(50.5, 29)
  lagoon.plant(bank, :medium)
  run_for(edit lagoon, 60)
  expect height_around(lagoon, bank - vec2(3.7, 0), 0.3) < 0.2
  expect height_around(lagoon, bank + vec2(3.7, 0), 0.3) > 0.8
}

test "a halo draws in at night, and opens out again in the morning" {
  var lagoon = with_halo()
  run_for(edit lagoon, 135)
  evening = halo_radius(lagoon, middle)
  run_for(edit lagoon, 75)
  dawn = halo_radius(lagoon, middle)
  run_for(edit lagoon, 70)
  expect dawn < evening - 0.5 and dawn < halo_radius(lagoon, middle) - 0.5
}

test "the side of a halo where the shark keeps being seen grows over, and the far side doesn't" {
  set_time_limit(2m)
  var lagoon = with_halo(each(1..=10))
  for _ in 0..5 {
    lagoon.shark.lead(middle + vec2(7, 0))
    run_for(edit lagoon, 7)
    lagoon.shark.lead(middle + vec2(24, 0))
    run_for(edit lagoon, 20)
  }

  // The new edge is about 3.1 m out on the shark's side, so this looks well beyond it.
  expect height_around(lagoon, middle + vec2(3.7, 0), 0.3) > 0.9
  expect height_around(lagoon, middle - vec2(3.7, 0), 0.3) < 0.2
}

// ## Beside rock

test "a wedge of grass stays standing behind a boulder, and is mown once that's lifted" {
  set_time_limit(2m)
  var lagoon = at_peace(each(1..=3))
  (behind, opposite) = (vec2(32.5, 20), vec2(23.5, 20))
  lagoon.plant(middle, :large)
  var bare = copy lagoon
  run_for(edit bare, 90)
  expect height_around(bare, behind, 0.2) < 0.2 and height_around(bare, opposite, 0.2) < 0.2

  lay(edit lagoon, [vec2(31, 20)])
  for _ in 0..90 * ticks_per_second {
    lagoon.tick()
    expect pasture.height_at(lagoon.grass, behind) == 1
  }

  expect height_around(lagoon, opposite, 0.2) < 0.2
  lagoon.lift_rock(0)
  run_for(edit lagoon, 90)
  expect height_around(lagoon, behind, 0.2) < 0.2
}

test "a wall cuts a corridor, which grows over on both sides until the wall is lifted" {
  set_time_limit(2m)
  var lagoon = at_peace(each(1..=3))
  for x in [F32(22), 34] { lagoon.plant(vec2(x, 20), :medium) }
  corridor = [vec2(26.6, 20), vec2(29.4, 20), middle]
  run_for(edit lagoon, 90)
  expect corridor.all(at => height_around(lagoon, at, 0.2) < 0.2)

  lay(edit lagoon, wall_at(28))
  for _ in 0..60 * ticks_per_second { tick_soundly(edit lagoon) }
  expect corridor[..2].all(at => height_around(lagoon, at, 0.2) > 0.9)
  lagoon.lift_rock(0)
  run_for(edit lagoon, 45)
  expect corridor.all(at => height_around(lagoon, at, 0.2) < 0.2)
}

// How far across the mown ground ends, going this way along a row from the middle's column.
fn brink_of(lagoon: Lagoon, y: F32, way: F32) -> F32 {
  var x = middle.x
  while height_around(lagoon, vec2(x, y), 0.2) < 0.5 { x += way * 0.05 }
  x
}

test "a halo is flat beside a wall, and leaves a fringe of grass there" {
  set_time_limit(2m)
  var lagoon = at_peace(each(1..=3))
  lagoon.plant(middle, :medium)
  lay(edit lagoon, wall_at(33))
  run_for(edit lagoon, 90)
  for y in 18..=22 {
    expect 30.5 < brink_of(lagoon, F32(y), 1) < 31
    expect height_around(lagoon, vec2(31.6, F32(y)), 0.2) == 1
  }

  expect 4.5 < middle.x - brink_of(lagoon, 20, -1) < 5.5
}

test "a wall has a fringe even when it's as close to a head as it can be" {
  var lagoon = at_peace()
  lagoon.plant(middle, each(Stage.small, :large))
  lay(edit lagoon, wall_at(31))
  run_for(edit lagoon, 90)
  for y in 17..=23 {
    expect pasture.height_at(lagoon.grass, vec2(29.9, F32(y))) == 1
  }
}
