// How a tick frightens the fish, shelters them and lets them bite. These reach inside the lagoon.
// Its other tests are in halos.tests, placing.tests and soundness.tests.
import shading { direction, vec2 }
import ../rules/mind { HoleId, Mind }
import ./body { Body }
import ./helpers {
  all_fish, at_peace, height_around, lay, lodgers, middle, roll_call, run_for, wall_at, with_halo,
}

// ## Fright

// A lagoon with no coral, and a calm fish at each of these places.
fn with_fish_at(places: [Vec2]) -> Lagoon {
  var lagoon = at_peace()
  for id, at in places {
    lagoon.swimmers.push(Fish(id, :convict, at, edit lagoon.rng))
  }

  lagoon
}

// The shark's head is 80 cm ahead of its middle, at (32, 20).
fn ambush_in(lagoon: Lagoon) -> Alarm {
  senses.alarm_of(Body { at: vec2(31.2, 20), heading: 0 }, lagoon.grass, lagoon.cover)
}

test "a fish neither fears nor remembers a shark that's behind rock, or over it" {
  (boulder, is_seen) = each(
    (vec2(30, 20), false),
    (vec2(32.9, 20), false),
    (vec2(30, 21.1), true),
    (vec2(33.1, 20), true),
  )
  var lagoon = with_fish_at([middle])
  lay(edit lagoon, [boulder])
  before = lagoon.cover.lurking_at(vec2(32, 16.5), lagoon.grass)
  lagoon.spread_fear(ambush_in(lagoon))
  lagoon.remember(ambush_in(lagoon))
  expect lagoon.swimmers[0].is_fleeing() == is_seen
  expect (lagoon.cover.lurking_at(vec2(32, 16.5), lagoon.grass) > before) == is_seen
}

test "a fish in a hole can't see the shark through rock either" {
  is_walled = each(true, false)
  var lagoon = at_peace()
  lagoon.plant(middle, :small)
  if is_walled { lay(edit lagoon, wall_at(31)) }
  guest = Fish(0, :convict, lagoon.reef.heads[0].mouth(0), edit lagoon.rng)
  expect lagoon.reef.admit(HoleId { head: 0, slot: 0 }, guest) is none
  lagoon.shark.lead(vec2(33, 20))
  while not lagoon.shark.body.is_within(0.3, vec2(33, 20)) {
    lagoon.shark.tick(lagoon.reef, edit lagoon.rng)
  }

  lagoon.tick()
  expect (lagoon.reef.heads[0].holes[0].guests[0].mind.mood.scare == 0) == is_walled
}

test "a panic spreads to fish that are too far off to see its cause" {
  var lagoon = with_halo()
  glimpse = Alarm { at: lagoon.swimmers[0].body.at, radius: 0.01, fright: 1000 }
  lagoon.spread_fear(glimpse)
  expect lagoon.swimmers.count(one => one.is_fleeing()) == 1

  run_for(edit lagoon, 1)
  scares = all_fish(lagoon).map(one => one.mind.mood.scare)
  expect scares.count(scare => scare > 0) >= 3 and scares.count(scare => scare > 800) == 1
}

test "a panic doesn't spread through rock" {
  is_walled = each(true, false)
  var lagoon = with_fish_at([middle, middle + vec2(2.2, 0)])
  if is_walled { lay(edit lagoon, wall_at(29.1)) }
  lagoon.spread_fear(Alarm { at: middle - vec2(0, 0.1), radius: 1, fright: 1000 })
  run_for(edit lagoon, 1)
  expect lagoon.swimmers.count(one => one.mind.mood.scare > 0) == if is_walled { 1 } else { 2 }
}

test "a shark that no fish can see leaves no dread" {
  var lagoon = with_halo()
  (hidden, seen) = (middle + vec2(-18, -10), middle + vec2(0, -6))
  for (place, is_feared) in [(hidden, false), (seen, true)] {
    before = lagoon.cover.lurking_at(place, lagoon.grass)
    lagoon.remember(Alarm { at: place, radius: 5, fright: 1000 })
    expect (lagoon.cover.lurking_at(place, lagoon.grass) > before) == is_feared
  }
}

test "fish behind a ridge never take fright, but share the memory of those that saw the shark" {
  set_time_limit(2m)
  has_witnesses = each(false, true)
  var lagoon = at_peace()
  lay(edit lagoon, List.filled_by(41, y => vec2(30, F32(y))))
  lagoon.plant(vec2(25, 20), :large)
  if has_witnesses { lagoon.plant(vec2(40, 20), :medium) }
  for y in [F32(26), 14] { lagoon.shark.lead(vec2(33, y)) }
  lagoon.shark.let_go()
  for _ in 0..120 * ticks_per_second {
    lagoon.tick()
    lagoon.each_fish(one => if one.body.at.x < 30 { expect one.mind.mood.scare == 0 })
  }

  lurking = lagoon.cover.lurking_at(vec2(27, 20), lagoon.grass)
  expect if has_witnesses { lurking > 200 } else { lurking < 100 }
}

// ## Hiding

test "the fish hide from the shark, and come out again when it has gone" {
  var lagoon = with_halo()
  everyone = lagoon.swimmers.size
  lagoon.shark.lead(middle)
  run_for(edit lagoon, 12)
  expect lagoon.swimmers.is_empty() and all_fish(lagoon).size == everyone

  lagoon.shark.send_away()
  run_for(edit lagoon, 12)
  expect lagoon.swimmers.size == everyone
}

test "hidden fish keep to their holes for as long as the shark is over them" {
  var lagoon = with_halo()
  lagoon.shark.lead(middle)
  run_for(edit lagoon, 12)
  for _ in 0..20 * ticks_per_second {
    lagoon.tick()
    expect lagoon.reef.heads[0].holes.all(hole => hole.guests.all(guest => guest.errand is :hiding))
  }

  expect all_fish(lagoon).all(one => one.errand is :hiding and one.mind.mood.scare > 800)
}

test "when too many fish dash for the holes at once, the rest are turned away and stay outside" {
  var lagoon = with_halo()
  room = lagoon.reef.heads[0].capacity()
  for id in 100..110 {
    lagoon.swimmers.push(Fish(id, :convict, middle, edit lagoon.rng))
  }

  lagoon.shark.lead(middle)
  var most_hidden = 0, was_stranded = false
  for _ in 0..400 {
    lagoon.tick()
    most_hidden = max(most_hidden, all_fish(lagoon).count(one => one.errand is :hiding))
    was_stranded = was_stranded or lagoon.swimmers.any(one => one.errand is :stranded(_))
  }

  expect most_hidden == room and was_stranded
}

test "a fish that dashes to where its hole was has to swim on to the new place to get in" {
  var lagoon = with_halo()
  present = roll_call(lagoon)
  lagoon.spread_fear(Alarm { at: middle, radius: 20, fright: 1000 })
  lagoon.move(0, middle + vec2(each(F32(0.2), 1, 8), 0))
  var hidden = Set<Size>()
  for _ in 0..5 * ticks_per_second {
    before = Map.of(all_fish(lagoon), one => (one.id, one.body.at))
    lagoon.tick()
    expect all_fish(lagoon).all(one => one.body.is_within(0.3, before.get(one.id) else one.body.at))
    for ids in lodgers(lagoon) {
      for id in ids { hidden.add(id) }
    }
  }

  expect present.all(id => hidden.has(id))
}

test "no rock can reach a fish that's in a hole, or about to go in" {
  var lagoon = Lagoon(1)
  lagoon.plant(middle, :large)
  for slot in 0..9 {
    expect (lagoon.reef.heads[0].mouth(slot) - middle).length() + 0.5 < clearance - 1
  }
}

// ## Grazing

test "a halo grows over while the shark circles it, and is mown again afterward" {
  var lagoon = with_halo()
  lagoon.shark.lead(middle)
  run_for(edit lagoon, 80)
  expect height_around(lagoon, middle, 2.5) > 0.9

  lagoon.ticks = 0  // It's morning again, so that night doesn't fall before the end.
  lagoon.shark.send_away()
  run_for(edit lagoon, 100)
  expect height_around(lagoon, middle, 2.5) < 0.1
}

// Expects that each fish that has just eaten dared to, and returns how many have. `before` has the
// fish as they were a tick ago.
fn audit_bites(lagoon: Lagoon, before: Map<Size, Fish>) -> Int {
  var bites = 0
  for one in lagoon.swimmers {
    earlier = before.get(one.id) else continue
    if one.eaten == earlier.eaten { continue }
    bites += 1

    // Its meal has since taken the edge off its hunger, which can have risen by 11 in a tick.
    var mind = Mind { ..earlier.mind, mood: one.mind.mood }
    mind.mood.hunger = min(earlier.mind.mood.hunger + 11, 1000)
    mouth = one.body.at + direction(one.body.heading) * 0.2
    expect mind.dares(senses.patch_at(mouth, lagoon.grass, lagoon.cover), lagoon.cover.rocks)
  }

  bites
}

test "as the shark roams and night falls, every bite lands where its fish dares at that moment" {
  set_time_limit(2m)
  var lagoon = Lagoon(each(1, 2)), bites = 0
  lagoon.arrange(:patch_reefs)
  lagoon.ticks = day.ticks_per_day * 6 / 10
  for _ in 0..70 * ticks_per_second {
    before = Map.of(lagoon.swimmers, one => (one.id, one))
    lagoon.tick()
    bites += audit_bites(lagoon, before)
  }

  expect bites > 5000 and lagoon.cover.gloom == 1
}
