// Planting, growing and moving heads, and setting rock: what's refused, and what's left as it was.
import shading { vec2 }
import ../rules/meadow { cell_count }
import ../rules/refusal { Refusal }
import ../rules/rock { Rocks }
import ./body { ticks_per_second }
import ./floor
import ./helpers {
  all_fish, at_peace, lay, lodgers, middle, pen_round, roll_call, run_for, with_halo,
}
import ./lagoon { Lagoon }
import ./pasture

// ## What's refused

test "a head can't be planted on another" {
  var lagoon = at_peace()
  lagoon.plant(middle, :small)
  expect lagoon.plant(middle + vec2(3, 0), :small) fails Refusal.head_near_head
  expect lagoon.reef.heads.size == 1
}

test "rock and coral keep their middles 3 m apart" {
  var lagoon = at_peace()
  lagoon.plant(middle, :small)
  expect lagoon.set_boulder(vec2(30.9, 20), 0) fails Refusal.boulder_near_head
  expect lagoon.cover.rocks.boulders.is_empty()
  lay(edit lagoon, [vec2(31.1, 20), vec2(25, 20), vec2(10, 10), vec2(3.5, 30)])

  expect lagoon.plant(vec2(12.9, 10), :small) fails Refusal.head_near_rock

  // A head that's planted at the very edge stands a meter in from it.
  expect lagoon.plant(vec2(0, 30), :small) fails Refusal.head_near_rock
  expect lagoon.reef.heads.size == 1
  lagoon.plant(vec2(13.1, 10), :small)
}

test "a move keeps 3.6 m from other heads and 3 m from rock, and a refused one changes nothing" {
  var lagoon = at_peace()
  for x in [F32(22), 34] { lagoon.plant(vec2(x, 20), :medium) }
  lay(edit lagoon, [vec2(40, 20), vec2(3.5, 30)])
  run_for(edit lagoon, 5)
  before = copy lagoon
  expect lagoon.move(1, vec2(25.5, 20)) fails Refusal.head_near_head
  expect lagoon.move(1, vec2(37.1, 20)) fails Refusal.head_near_rock

  // It would stand a meter in from the edge.
  expect lagoon.move(1, vec2(0, 30)) fails Refusal.head_near_rock
  expect (lagoon.reef, lagoon.swimmers, lagoon.grass)
    == (before.reef, before.swimmers, before.grass)

  for x in [F32(36.9), 43.1, 25.7] {
    lagoon.move(1, vec2(x, 20))
    expect lagoon.reef.heads.map(head => head.at) == [vec2(22, 20), vec2(x, 20)]
  }
}

// ## The grass and the fish that are there

test "grass under rock is as it was when the rock is lifted" {
  var lagoon = with_halo()
  under = List
    .filled_by(cell_count, cell => cell)
    .filter(cell => pen_round(middle).any(at => (pasture.center_of(cell) - at).length() < 0.985))
  pressed = under.map(cell => lagoon.grass.cells[cell])
  expect pressed.count(grams => 0 < grams < 250) > 100

  lay(edit lagoon, pen_round(middle))
  run_for(edit lagoon, 60)
  (present, grass) = (roll_call(lagoon), copy lagoon.grass)
  lagoon.lift_rock(0)
  expect roll_call(lagoon) == present and lagoon.grass == grass
  expect under.map(cell => lagoon.grass.cells[cell]) == pressed
}

test "hidden fish stay in a head that grows, and come out when the coral is rearranged" {
  var lagoon = with_halo()
  lagoon.shark.lead(middle)
  run_for(edit lagoon, 12)
  (present, eaten) = (roll_call(lagoon), lagoon.grass.eaten)
  lagoon.enlarge(0)
  expect lagoon.swimmers.is_empty() and roll_call(lagoon) == present

  lagoon.arrange(:necklace)
  expect lagoon.swimmers.size == present.size > 0 and roll_call(lagoon) == present
  expect lagoon.grass.eaten == eaten
}

test "hidden fish go along in the same holes, and come out at the new place in their own time" {
  var lagoon = at_peace()
  (from, to) = (vec2(22, 20), vec2(36, 12))
  lagoon.plant(from, :medium)
  run_for(edit lagoon, 20)
  lagoon.shark.lead(from)
  run_for(edit lagoon, 12)
  lagoon.shark.send_away()
  (present, lodged, grass) = (roll_call(lagoon), lodgers(lagoon), copy lagoon.grass)
  expect lagoon.swimmers.is_empty() and present.size > 20

  lagoon.move(0, to)
  expect lagoon.swimmers.is_empty() and lodgers(lagoon) == lodged and lagoon.grass == grass
  for one in all_fish(lagoon) {
    expect one.body.is_within(1.3, to)
    expect one.refuge(Rocks()) is some(refuge) and one.has_reached(refuge.at)
  }

  run_for(edit lagoon, 1)
  expect lagoon.swimmers.is_empty()
  for _ in 0..12 * ticks_per_second {
    lagoon.tick()
    expect all_fish(lagoon).all(one => one.body.is_within(6, to))
  }

  expect lagoon.swimmers.size == present.size and roll_call(lagoon) == present
}

test "a fish that has only just dashed into a hole goes along too" {
  var lagoon = with_halo()
  lagoon.shark.lead(middle)
  while lagoon.reef.heads[0].guest_count() == 0 { lagoon.tick() }
  newcomer = all_fish(lagoon)[0]
  expect newcomer.errand is :dashing(_)

  lagoon.move(0, middle - vec2(15, 0))
  lagoon.tick()
  expect lagoon.find_fish(newcomer.id) is some(one)
    and one.errand is :hiding
    and one.body.is_within(0.2, newcomer.body.at - vec2(15, 0))
}

test "fish in the open stay where they are, and learn of a move when they next look round" {
  var lagoon = with_halo()
  swimmers = copy lagoon.swimmers
  lagoon.move(0, middle + vec2(2, 0))
  expect lagoon.swimmers == swimmers

  run_for(edit lagoon, 5)
  mouth = floor.to_spot(lagoon.reef.heads[0].mouth(0))
  expect lagoon.swimmers.size == swimmers.size > 20
  expect lagoon.swimmers.all(one => one.mind.beliefs[0].at == mouth)
}
