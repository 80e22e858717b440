import shading { direction, vec2 }
import ../rules/meadow { cell_count }
import ../rules/mind { HoleId, Mind }
import ./body { Body }
import ./helpers {
  all_fish, at_peace, fish_by_id, halo_radius, height_around, lay, middle, pen_round, roll_call,
  run_for, tick_soundly, wall_at, with_halo,
}

test "fish mow a halo that widens as they get hungry, and leave the far meadow alone" {
  var lagoon = at_peace()
  lagoon.plant(middle, :medium)
  run_for(edit lagoon, 10)
  early = halo_radius(lagoon, middle)
  run_for(edit lagoon, 80)
  expect 2 < early < halo_radius(lagoon, middle) - 0.8
  expect height_around(lagoon, middle, 2.5) < 0.1
  expect height_around(lagoon, middle, 7) == 1
}

test "two halos join by a corridor, when they're too far apart to touch" {
  var lagoon = at_peace()
  lagoon.plant(middle - vec2(5.5, 0), :medium)
  lagoon.plant(middle + vec2(5.5, 0), :medium)
  run_for(edit lagoon, 90)
  expect height_around(lagoon, middle, 0.4) < 0.2
  expect height_around(lagoon, middle + vec2(0, 3.5), 0.4) > 0.8
  expect height_around(lagoon, middle - vec2(11, 0), 0.3) > 0.8
}

test "a halo is stunted on the side that faces murky water" {
  var lagoon = at_peace()
  bank = vec2(50.5, 29)
  lagoon.plant(bank, :medium)
  run_for(edit lagoon, 60)
  expect height_around(lagoon, bank - vec2(3.7, 0), 0.3) < 0.2
  expect height_around(lagoon, bank + vec2(3.7, 0), 0.3) > 0.8
}

test "a head can't be planted on another" {
  var lagoon = at_peace()
  lagoon.plant(middle, :small)
  expect lagoon.plant(middle + vec2(3, 0), :small) fails Refusal.head_near_head
  expect lagoon.reef.heads.size == 1
}

test "the fish hide from the shark, and come out again when it has gone" {
  var lagoon = with_halo()
  everyone = lagoon.swimmers.size
  lagoon.shark.lead(middle)
  run_for(edit lagoon, 12)
  expect lagoon.swimmers.is_empty() and all_fish(lagoon).size == everyone

  lagoon.shark.send_away()
  run_for(edit lagoon, 12)
  expect lagoon.swimmers.size == everyone
}

test "hidden fish keep to their holes for as long as the shark is over them" {
  var lagoon = with_halo()
  lagoon.shark.lead(middle)
  run_for(edit lagoon, 12)
  for _ in 0..20 * ticks_per_second {
    lagoon.tick()
    expect lagoon.reef.heads[0].holes.all(hole => hole.guests.all(guest => guest.errand is :hiding))
  }

  expect all_fish(lagoon).all(one => one.errand is :hiding and one.mind.mood.scare > 800)
}

test "a panic spreads to fish that are too far off to see its cause" {
  var lagoon = with_halo()
  glimpse = Alarm { at: lagoon.swimmers[0].body.at, radius: 0.01, fright: 1000 }
  lagoon.spread_fear(glimpse)
  expect lagoon.swimmers.count(one => one.is_fleeing()) == 1

  run_for(edit lagoon, 1)
  scares = all_fish(lagoon).map(one => one.mind.mood.scare)
  expect scares.count(scare => scare > 0) >= 3 and scares.count(scare => scare > 800) == 1
}

test "a halo grows over while the shark circles it, and is mown again afterward" {
  var lagoon = with_halo()
  lagoon.shark.lead(middle)
  run_for(edit lagoon, 80)
  expect height_around(lagoon, middle, 2.5) > 0.9

  lagoon.ticks = 0  // It's morning again, so that night doesn't fall before the end.
  lagoon.shark.send_away()
  run_for(edit lagoon, 100)
  expect height_around(lagoon, middle, 2.5) < 0.1
}

test "the side of a halo where the shark keeps being seen grows over, and the far side doesn't" {
  set_time_limit(2m)
  var lagoon = with_halo(each(1..=10))
  for _ in 0..5 {
    lagoon.shark.lead(middle + vec2(7, 0))
    run_for(edit lagoon, 7)
    lagoon.shark.lead(middle + vec2(24, 0))
    run_for(edit lagoon, 20)
  }

  // The new edge is about 3.1 m out on the shark's side, so this looks well beyond it.
  expect height_around(lagoon, middle + vec2(3.7, 0), 0.3) > 0.9
  expect height_around(lagoon, middle - vec2(3.7, 0), 0.3) < 0.2
}

test "a shark that no fish can see leaves no dread" {
  var lagoon = with_halo()
  (hidden, seen) = (middle + vec2(-18, -10), middle + vec2(0, -6))
  for (place, is_feared) in [(hidden, false), (seen, true)] {
    before = lagoon.cover.lurking_at(place, lagoon.grass)
    lagoon.remember(Alarm { at: place, radius: 5, fright: 1000 })
    expect (lagoon.cover.lurking_at(place, lagoon.grass) > before) == is_feared
  }
}

test "when too many fish dash for the holes at once, the rest are turned away and stay outside" {
  var lagoon = with_halo()
  room = lagoon.reef.heads[0].capacity()
  for id in 100..110 {
    lagoon.swimmers.push(Fish(id, :convict, middle, edit lagoon.rng))
  }

  lagoon.shark.lead(middle)
  var most_hidden = 0, was_stranded = false
  for _ in 0..400 {
    lagoon.tick()
    most_hidden = max(most_hidden, all_fish(lagoon).count(one => one.errand is :hiding))
    was_stranded = was_stranded or lagoon.swimmers.any(one => one.errand is :stranded(_))
  }

  expect most_hidden == room and was_stranded
}

test "a halo draws in at night, and opens out again in the morning" {
  var lagoon = with_halo()
  run_for(edit lagoon, 135)
  evening = halo_radius(lagoon, middle)
  run_for(edit lagoon, 75)
  dawn = halo_radius(lagoon, middle)
  run_for(edit lagoon, 70)
  expect dawn < evening - 0.5 and dawn < halo_radius(lagoon, middle) - 0.5
}

// Expects that each fish that has just eaten dared to, and returns how many have. `before` has the
// fish as they were a tick ago.
fn audit_bites(lagoon: Lagoon, before: Map<Size, Fish>) -> Int {
  var bites = 0
  for one in lagoon.swimmers {
    earlier = before.get(one.id) else continue
    if one.eaten == earlier.eaten { continue }
    bites += 1

    // Its meal has since taken the edge off its hunger, which can have risen by 11 in a tick.
    var mind = Mind { ..earlier.mind, mood: one.mind.mood }
    mind.mood.hunger = min(earlier.mind.mood.hunger + 11, 1000)
    mouth = one.body.at + direction(one.body.heading) * 0.2
    expect mind.dares(senses.patch_at(mouth, lagoon.grass, lagoon.cover), lagoon.cover.rocks)
  }

  bites
}

test "as the shark roams and night falls, every bite lands where its fish dares at that moment" {
  set_time_limit(2m)
  var lagoon = Lagoon(each(1, 2)), bites = 0
  lagoon.arrange(:patch_reefs)
  lagoon.ticks = day.ticks_per_day * 6 / 10
  for _ in 0..70 * ticks_per_second {
    before = Map.of(lagoon.swimmers, one => (one.id, one))
    lagoon.tick()
    bites += audit_bites(lagoon, before)
  }

  expect bites > 5000 and lagoon.cover.gloom == 1
}

type Meddling =
  | plant(u8, u8)
  | enlarge(u8)
  | move(u8, u8, u8)
  | lift(u8)
  | lead(u8, u8)
  | let_go
  | wall(u8, u8, u8)
  | lift_rock(u8)

// Places are drawn from one corner of the lagoon and a little beyond it, so that things often meet.
fn place_of(x: u8, y: u8) -> Vec2 { vec2(F32(x % 24), F32(y % 24)) - 2 }

fn meddle(edit lagoon: Lagoon, meddling: Meddling) {
  heads = lagoon.reef.heads.size
  match meddling {
    :plant(x, y) => lagoon.plant(place_of(x, y), :small) catch :head_near_head | :head_near_rock {}
    :enlarge(head) if heads > 0 => lagoon.enlarge(Int(head) % heads) catch :fully_grown {}
    :lift(head) if heads > 0 => lagoon.lift(Int(head) % heads)
    :move(head, x, y) if heads > 0 => lagoon.move(
      Int(head) % heads,
      place_of(x, y),
    ) catch :head_near_head | :head_near_rock {}
    :enlarge(_) | :move(_, _, _) | :lift(_) => {}
    :lead(x, y) => lagoon.shark.lead(place_of(x, y))
    :let_go => lagoon.shark.let_go()
    :wall(x, y, angle) => {
      piece = lagoon.new_piece()
      for k in -8..=8 {
        at = place_of(x, y) + direction(F32(angle)) * F32(k)
        lagoon.set_boulder(at, piece) catch :boulder_near_head {}
      }
    }
    :lift_rock(piece) => lagoon.lift_rock(piece % 3)
  }
}

test "hidden fish stay in a head that grows, and come out when the coral is rearranged" {
  var lagoon = with_halo()
  lagoon.shark.lead(middle)
  run_for(edit lagoon, 12)
  (present, eaten) = (roll_call(lagoon), lagoon.grass.eaten)
  lagoon.enlarge(0)
  expect lagoon.swimmers.is_empty() and roll_call(lagoon) == present

  lagoon.arrange(:necklace)
  expect lagoon.swimmers.size == present.size > 0 and roll_call(lagoon) == present
  expect lagoon.grass.eaten == eaten
}

test "whatever the viewer does, no fish is lost or doubled, and all that's eaten goes into a fish" (
  meddlings: [Meddling; 6],
) {
  set_time_limit(2m)
  var lagoon = Lagoon(1)
  lagoon.plant(vec2(10, 10), :small)
  lagoon.shark.lead(vec2(20, 10))
  for meddling in meddlings {
    present = roll_call(lagoon)
    meddle(edit lagoon, meddling)
    expect roll_call(lagoon) == present
    for _ in 0..45 { tick_soundly(edit lagoon) }
  }

  expect lagoon.grass.grown == lagoon.grass.standing() + lagoon.grass.eaten
}

// ## Rock

test "rock and coral keep their middles 3 m apart" {
  var lagoon = at_peace()
  lagoon.plant(middle, :small)
  expect lagoon.set_boulder(vec2(30.9, 20), 0) fails Refusal.boulder_near_head
  expect lagoon.cover.rocks.boulders.is_empty()
  lay(edit lagoon, [vec2(31.1, 20), vec2(25, 20), vec2(10, 10), vec2(3.5, 30)])

  expect lagoon.plant(vec2(12.9, 10), :small) fails Refusal.head_near_rock

  // A head that's planted at the very edge stands a meter in from it.
  expect lagoon.plant(vec2(0, 30), :small) fails Refusal.head_near_rock
  expect lagoon.reef.heads.size == 1
  lagoon.plant(vec2(13.1, 10), :small)
}

test "no rock can reach a fish that's in a hole, or about to go in" {
  var lagoon = Lagoon(1)
  lagoon.plant(middle, :large)
  for slot in 0..9 {
    expect (lagoon.reef.heads[0].mouth(slot) - middle).length() + 0.5 < clearance - 1
  }
}

test "a pen that's laid over fish loses none, and none crosses it as the shark comes and goes" {
  set_time_limit(2m)
  var lagoon = with_halo(each(1..=3))
  (present, grass) = (roll_call(lagoon), copy lagoon.grass)
  expect lagoon.swimmers.count(one => 3.2 < (one.body.at - middle).length() < 4.8) > 5

  lay(edit lagoon, pen_round(middle))
  expect roll_call(lagoon) == present and lagoon.grass == grass
  for tick in 0..40 * ticks_per_second {
    lagoon.shark.lead(middle + direction(F32(tick / 60) * if tick < 600 { 1 } else { 3 }) * 7)
    before = fish_by_id(lagoon)
    expect before.all((_, one) => pen_round(middle).all(at => not one.body.is_within(0.97, at)))
    tick_soundly(edit lagoon)
    for one in all_fish(lagoon) {
      earlier = before.get(one.id) else continue
      expect one.body.is_within(4, middle) == earlier.body.is_within(4, middle)
    }
  }
}

test "grass under rock is as it was when the rock is lifted" {
  var lagoon = with_halo()
  under = List
    .filled_by(cell_count, cell => cell)
    .filter(cell => pen_round(middle).any(at => (pasture.center_of(cell) - at).length() < 0.985))
  pressed = under.map(cell => lagoon.grass.cells[cell])
  expect pressed.count(grams => 0 < grams < 250) > 100

  lay(edit lagoon, pen_round(middle))
  run_for(edit lagoon, 60)
  (present, grass) = (roll_call(lagoon), copy lagoon.grass)
  lagoon.lift_rock(0)
  expect roll_call(lagoon) == present and lagoon.grass == grass
  expect under.map(cell => lagoon.grass.cells[cell]) == pressed
}

test "a wedge of grass stays standing behind a boulder, and is mown once that's lifted" {
  set_time_limit(2m)
  var lagoon = at_peace(each(1..=3))
  (behind, opposite) = (vec2(32.5, 20), vec2(23.5, 20))
  lagoon.plant(middle, :large)
  var bare = copy lagoon
  run_for(edit bare, 90)
  expect height_around(bare, behind, 0.2) < 0.2 and height_around(bare, opposite, 0.2) < 0.2

  lay(edit lagoon, [vec2(31, 20)])
  for _ in 0..90 * ticks_per_second {
    lagoon.tick()
    expect pasture.height_at(lagoon.grass, behind) == 1
  }

  expect height_around(lagoon, opposite, 0.2) < 0.2
  lagoon.lift_rock(0)
  run_for(edit lagoon, 90)
  expect height_around(lagoon, behind, 0.2) < 0.2
}

test "a wall cuts a corridor, which grows over on both sides until the wall is lifted" {
  set_time_limit(2m)
  var lagoon = at_peace(each(1..=3))
  for x in [F32(22), 34] { lagoon.plant(vec2(x, 20), :medium) }
  corridor = [vec2(26.6, 20), vec2(29.4, 20), middle]
  run_for(edit lagoon, 90)
  expect corridor.all(at => height_around(lagoon, at, 0.2) < 0.2)

  lay(edit lagoon, wall_at(28))
  for _ in 0..60 * ticks_per_second { tick_soundly(edit lagoon) }
  expect corridor[..2].all(at => height_around(lagoon, at, 0.2) > 0.9)
  lagoon.lift_rock(0)
  run_for(edit lagoon, 45)
  expect corridor.all(at => height_around(lagoon, at, 0.2) < 0.2)
}

// How far across the mown ground ends, going this way along a row from the middle's column.
fn brink_of(lagoon: Lagoon, y: F32, way: F32) -> F32 {
  var x = middle.x
  while height_around(lagoon, vec2(x, y), 0.2) < 0.5 { x += way * 0.05 }
  x
}

test "a halo is flat beside a wall, and leaves a fringe of grass there" {
  set_time_limit(2m)
  var lagoon = at_peace(each(1..=3))
  lagoon.plant(middle, :medium)
  lay(edit lagoon, wall_at(33))
  run_for(edit lagoon, 90)
  for y in 18..=22 {
    expect 30.5 < brink_of(lagoon, F32(y), 1) < 31
    expect height_around(lagoon, vec2(31.6, F32(y)), 0.2) == 1
  }

  expect 4.5 < middle.x - brink_of(lagoon, 20, -1) < 5.5
}

// A lagoon with no coral, and a calm fish at each of these places.
fn with_fish_at(places: [Vec2]) -> Lagoon {
  var lagoon = at_peace()
  for id, at in places {
    lagoon.swimmers.push(Fish(id, :convict, at, edit lagoon.rng))
  }

  lagoon
}

// The shark's head is 80 cm ahead of its middle, at (32, 20).
fn ambush_in(lagoon: Lagoon) -> Alarm {
  senses.alarm_of(Body { at: vec2(31.2, 20), heading: 0 }, lagoon.grass, lagoon.cover)
}

test "a fish neither fears nor remembers a shark that's behind rock, or over it" {
  (boulder, is_seen) = each(
    (vec2(30, 20), false),
    (vec2(32.9, 20), false),
    (vec2(30, 21.1), true),
    (vec2(33.1, 20), true),
  )
  var lagoon = with_fish_at([middle])
  lay(edit lagoon, [boulder])
  before = lagoon.cover.lurking_at(vec2(32, 16.5), lagoon.grass)
  lagoon.spread_fear(ambush_in(lagoon))
  lagoon.remember(ambush_in(lagoon))
  expect lagoon.swimmers[0].is_fleeing() == is_seen
  expect (lagoon.cover.lurking_at(vec2(32, 16.5), lagoon.grass) > before) == is_seen
}

test "a fish in a hole can't see the shark through rock either" {
  is_walled = each(true, false)
  var lagoon = at_peace()
  lagoon.plant(middle, :small)
  if is_walled { lay(edit lagoon, wall_at(31)) }
  guest = Fish(0, :convict, lagoon.reef.heads[0].mouth(0), edit lagoon.rng)
  expect lagoon.reef.admit(HoleId { head: 0, slot: 0 }, guest) is none
  lagoon.shark.lead(vec2(33, 20))
  while not lagoon.shark.body.is_within(0.3, vec2(33, 20)) {
    lagoon.shark.tick(lagoon.reef, edit lagoon.rng)
  }

  lagoon.tick()
  expect (lagoon.reef.heads[0].holes[0].guests[0].mind.mood.scare == 0) == is_walled
}

test "a panic doesn't spread through rock" {
  is_walled = each(true, false)
  var lagoon = with_fish_at([middle, middle + vec2(2.2, 0)])
  if is_walled { lay(edit lagoon, wall_at(29.1)) }
  lagoon.spread_fear(Alarm { at: middle - vec2(0, 0.1), radius: 1, fright: 1000 })
  run_for(edit lagoon, 1)
  expect lagoon.swimmers.count(one => one.mind.mood.scare > 0) == if is_walled { 1 } else { 2 }
}

test "a wall has a fringe even when it's as close to a head as it can be" {
  var lagoon = at_peace()
  lagoon.plant(middle, each(Stage.small, :large))
  lay(edit lagoon, wall_at(31))
  run_for(edit lagoon, 90)
  for y in 17..=23 {
    expect pasture.height_at(lagoon.grass, vec2(29.9, F32(y))) == 1
  }
}

// ## Moving a head

test "a move closes the gap between two halos, and the old halo grows over" {
  set_time_limit(2m)
  var lagoon = at_peace(each(1..=3))
  for x in [F32(20), 36] { lagoon.plant(vec2(x, 20), :medium) }
  (gap, far_side) = ([vec2(26, 20), vec2(28, 20)], vec2(39.5, 20))
  run_for(edit lagoon, 60)
  expect gap.all(at => height_around(lagoon, at, 0.2) == 1)
  expect height_around(lagoon, far_side, 0.2) < 0.2

  lagoon.move(1, vec2(32, 20))
  run_for(edit lagoon, 75)
  expect gap.all(at => height_around(lagoon, at, 0.2) < 0.2)
  expect height_around(lagoon, far_side, 0.2) > 0.9
}

test "a move keeps 3.6 m from other heads and 3 m from rock, and a refused one changes nothing" {
  var lagoon = at_peace()
  for x in [F32(22), 34] { lagoon.plant(vec2(x, 20), :medium) }
  lay(edit lagoon, [vec2(40, 20), vec2(3.5, 30)])
  run_for(edit lagoon, 5)
  before = copy lagoon
  expect lagoon.move(1, vec2(25.5, 20)) fails Refusal.head_near_head
  expect lagoon.move(1, vec2(37.1, 20)) fails Refusal.head_near_rock

  // It would stand a meter in from the edge.
  expect lagoon.move(1, vec2(0, 30)) fails Refusal.head_near_rock
  expect (lagoon.reef, lagoon.swimmers, lagoon.grass)
    == (before.reef, before.swimmers, before.grass)

  for x in [F32(36.9), 43.1, 25.7] {
    lagoon.move(1, vec2(x, 20))
    expect lagoon.reef.heads.map(head => head.at) == [vec2(22, 20), vec2(x, 20)]
  }
}

// The ids of the fish in each hole of the first head.
fn lodgers(lagoon: Lagoon) -> List<List<Size>> {
  lagoon.reef.heads[0].holes.map(hole => hole.guests.map(guest => guest.id))
}

test "hidden fish go along in the same holes, and come out at the new place in their own time" {
  var lagoon = at_peace()
  (from, to) = (vec2(22, 20), vec2(36, 12))
  lagoon.plant(from, :medium)
  run_for(edit lagoon, 20)
  lagoon.shark.lead(from)
  run_for(edit lagoon, 12)
  lagoon.shark.send_away()
  (present, lodged, grass) = (roll_call(lagoon), lodgers(lagoon), copy lagoon.grass)
  expect lagoon.swimmers.is_empty() and present.size > 20

  lagoon.move(0, to)
  expect lagoon.swimmers.is_empty() and lodgers(lagoon) == lodged and lagoon.grass == grass
  for one in all_fish(lagoon) {
    expect one.body.is_within(1.3, to)
    expect one.refuge(Rocks()) is some(refuge) and one.has_reached(refuge.at)
  }

  run_for(edit lagoon, 1)
  expect lagoon.swimmers.is_empty()
  for _ in 0..12 * ticks_per_second {
    lagoon.tick()
    expect all_fish(lagoon).all(one => one.body.is_within(6, to))
  }

  expect lagoon.swimmers.size == present.size and roll_call(lagoon) == present
}

test "a fish that has only just dashed into a hole goes along too" {
  var lagoon = with_halo()
  lagoon.shark.lead(middle)
  while lagoon.reef.heads[0].guest_count() == 0 { lagoon.tick() }
  newcomer = all_fish(lagoon)[0]
  expect newcomer.errand is :dashing(_)

  lagoon.move(0, middle - vec2(15, 0))
  lagoon.tick()
  expect lagoon.find_fish(newcomer.id) is some(one)
    and one.errand is :hiding
    and one.body.is_within(0.2, newcomer.body.at - vec2(15, 0))
}

test "fish in the open stay where they are, and learn of a move when they next look round" {
  var lagoon = with_halo()
  swimmers = copy lagoon.swimmers
  lagoon.move(0, middle + vec2(2, 0))
  expect lagoon.swimmers == swimmers

  run_for(edit lagoon, 5)
  mouth = floor.to_spot(lagoon.reef.heads[0].mouth(0))
  expect lagoon.swimmers.size == swimmers.size > 20
  expect lagoon.swimmers.all(one => one.mind.beliefs[0].at == mouth)
}

test "a fish that dashes to where its hole was has to swim on to the new place to get in" {
  var lagoon = with_halo()
  present = roll_call(lagoon)
  lagoon.spread_fear(Alarm { at: middle, radius: 20, fright: 1000 })
  lagoon.move(0, middle + vec2(each(F32(0.2), 1, 8), 0))
  var hidden = Set<Size>()
  for _ in 0..5 * ticks_per_second {
    before = Map.of(all_fish(lagoon), one => (one.id, one.body.at))
    lagoon.tick()
    expect all_fish(lagoon).all(one => one.body.is_within(0.3, before.get(one.id) else one.body.at))
    for ids in lodgers(lagoon) {
      for id in ids { hidden.add(id) }
    }
  }

  expect present.all(id => hidden.has(id))
}
