import shading { vec2 }
import ./helpers { all_fish, at_peace, height_around, lay, pen_round, run_for }

test "a head gains fish as it grows, until they match its room" {
  var lagoon = at_peace()
  lagoon.plant(vec2(20, 20), :small)
  run_for(edit lagoon, 3)
  few = lagoon.reef.capacity()
  expect all_fish(lagoon).size == few

  lagoon.enlarge(0)
  run_for(edit lagoon, 3)
  expect all_fish(lagoon).size == lagoon.reef.capacity() > few
}

test "lifting a head turns out the fish that hide in it, and they leave as its halo grows over" {
  var lagoon = at_peace()
  lagoon.plant(vec2(20, 20), :medium)
  run_for(edit lagoon, 30)
  lagoon.shark.lead(vec2(20, 20))
  run_for(edit lagoon, 12)
  everyone = all_fish(lagoon).size
  expect lagoon.swimmers.size < everyone / 2

  lagoon.lift(0)
  expect lagoon.swimmers.size == everyone
  run_for(edit lagoon, 70)
  expect all_fish(lagoon).is_empty() and height_around(lagoon, vec2(20, 20), 2) == 1
}

test "refugees crowd a neighboring head for a while, and then thin out" {
  var lagoon = at_peace()
  lagoon.plant(vec2(20, 20), :small)
  lagoon.plant(vec2(26, 20), :large)
  run_for(edit lagoon, 10)
  lagoon.lift(1)
  run_for(edit lagoon, 10)
  expect all_fish(lagoon).size > lagoon.reef.capacity() * 2

  run_for(edit lagoon, 80)
  expect 0 <= all_fish(lagoon).size - lagoon.reef.capacity() <= 1
}

test "fish that are walled off from their head search and leave, and others take their places" {
  var lagoon = at_peace()
  home = vec2(20, 20)
  lagoon.plant(home, :medium)
  run_for(edit lagoon, 60)
  lay(edit lagoon, pen_round(home))
  run_for(edit lagoon, 1)
  outside = lagoon.swimmers.filter(one => not one.body.is_within(4, home))
  expect outside.size > 3 and outside.all(one => one.errand is :searching(_) | :leaving(_))
  expect outside.any(one => one.is_homeless(lagoon.cover.rocks) and one.mind.beliefs.size == 6)

  run_for(edit lagoon, 70)
  expect all_fish(lagoon).all(one => one.body.is_within(4, home))
  expect all_fish(lagoon).size == lagoon.reef.capacity()
}
