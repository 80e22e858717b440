import shading { vec2 }
import ../rules/helpers as rule_helpers { rocks_at, spot }
import ./helpers { fill, lawn, wall_at }

const home = vec2(20, 20)

fn lone_head() -> Reef {
  var reef = Reef()
  reef.plant(home, :small) catch _ { panic("the reef is empty") }
  reef
}

// A fish in open water, which has yet to look round.
fn fish_at(at: Vec2, mood: Mood) -> Fish {
  Fish { id: 0, species: :convict, body: Body { at, heading: 0 }, mind: Mind { mood } }
}

// The patch that a fish sets off for from here, if there's one that it dares.
fn choice_of(mood: Mood, at: Vec2, seed: Int) -> Patch? {
  var rng = random.new(seed), one = fish_at(at, mood)
  one.think(lone_head(), Meadow(), Cover(), edit rng)
  if one.errand is :foraging(patch) { patch } else { none }
}

test "at equal hunger, a scared fish keeps to its own range, and dares no more than a calm one" {
  (hunger, scare) = (each(0, 400, 800), each(100, 500, 1000))
  (calmer, warier) = (Mood { hunger }, Mood { hunger, scare })
  trusting = senses.first_impressions(home, lone_head())
  var held_back = 0
  for seed in 0..100 {
    at = home + vec2(F32(seed) / 20, 0)
    if choice_of(warier, at, seed) is some(patch) {
      expect Mind { mood: warier, beliefs: trusting }.dares(patch, Rocks())
      expect choice_of(calmer, at, seed) is not none
    } else if choice_of(calmer, at, seed) is not none {
      held_back += 1
    }
  }

  expect held_back > 0
}

test "a fish sets off for no patch that the night has put out of its range" {
  var night = Cover(), rng = random.new(1), outings = 0
  night.gloom = 1
  (reef, grass) = (lone_head(), Meadow())
  for step in 0..100 {
    var one = fish_at(home + vec2(F32(step) / 20, 0), Mood { hunger: utmost })
    one.think(reef, grass, night, edit rng)
    :foraging(patch) = one.errand else continue
    expect one.mind.dares(senses.patch_at(floor.from_spot(patch.at), grass, night), Rocks())
    outings += 1
  }

  expect 30 < outings < 100
}

test "a fish that's too far out to graze swims straight back, and grazes nearer home" {
  way = direction(F32(each(0..4)) * tau / 4)
  var rng = random.new(1), grass = Meadow(), one = fish_at(home + way * 11, Mood { hunger: 0 })
  (reef, cover) = (lone_head(), Cover())
  while grass.eaten == 0 and one.age < 8 * body.ticks_per_second {
    one.swim(reef, edit grass, cover, edit rng)
    if one.errand is :retreating(_) { expect (one.body.at - home).cross(way).abs() < 1 }
  }

  expect grass.eaten > 0 and one.body.is_within(4, home)
}

test "a fish that sees every hole full grazes nowhere, and has nowhere to dash" {
  var rng = random.new(1), reef = lone_head()
  for slot in 0..4 { fill(edit reef, HoleId { head: 0, slot }, edit rng) }
  var one = fish_at(home, Mood { hunger: utmost })
  one.think(reef, Meadow(), Cover(), edit rng)
  expect one.errand is :searching(_)
  expect one.notice(Alarm { at: home, radius: 1, fright: utmost }, Rocks())
    and one.errand is :stranded(_)
}

test "a fish that's turned away dashes for another hole, and remembers the full one from afar" {
  var rng = random.new(1), reef = lone_head()
  (full, mouth) = (HoleId { head: 0, slot: 3 }, reef.heads[0].mouth(3))
  fill(edit reef, full, edit rng)
  var one = fish_at(mouth + (mouth - home) * 3, Mood { hunger: 500 })
  one.think(reef, Meadow(), Cover(), edit rng)
  expect one.notice(Alarm { at: one.body.at, radius: 1, fright: utmost }, Rocks())

  var grass = Meadow()
  while one.hole_reached() is none { one.swim(reef, edit grass, Cover(), edit rng) }
  expect one.hole_reached() == full and one.body.is_within(0.4, mouth)

  one.be_turned_away(reef, Rocks(), edit rng)
  expect one.errand is :dashing(refuge) and refuge.hole != full

  // At about one look in eight, it hopes that the hole has emptied.
  one.body.at = home + vec2(5, 0)
  var remembered = 0
  for _ in 0..200 {
    var twin = copy one
    twin.think(reef, grass, Cover(), edit rng)
    if not twin.mind.beliefs[3].has_room { remembered += 1 }
  }

  expect 160 < remembered < 192
}

test "the worst scare wears off in about half a minute, in a hole or out of it" {
  is_hidden = each(true, false)
  var rng = random.new(1)
  var grass = Meadow()
  var one = fish_at(home, Mood { hunger: 500, scare: utmost })
  (reef, cover) = (lone_head(), Cover())
  while one.mind.mood.scare > 0 {
    if is_hidden { one.hide(home, 0) } else { one.swim(reef, edit grass, cover, edit rng) }
  }

  expect one.age / body.ticks_per_second == 33
}

// The grams that a fish eats as it reaches the patch that it chose, where the shark may have been
// seen since it set off.
fn eaten_on_arrival(one: Fish, sighting: Vec2?) -> Int {
  var rng = random.new(1), grass = Meadow(), cover = Cover(), grazer = one
  for _ in 0..30 { cover.remember(sighting, 0.2) }
  grazer.swim(lone_head(), edit grass, cover, edit rng)
  grass.eaten
}

// A hungry fish that's about to reach a patch, this many meters beyond the last of its holes.
fn arriving(meters: F32) -> Fish {
  hole = Belief { hole: HoleId { head: 0, slot: 0 }, at: floor.to_spot(home), has_room: true }
  at = home + vec2(meters, 0)
  Fish {
    id: 0,
    species: :convict,
    body: Body { at, heading: 0 },
    mind: Mind { mood: Mood { hunger: utmost }, beliefs: [hole] },
    errand: :foraging(senses.patch_at(at, Meadow(), Cover())),
    patience: 60,
  }
}

test "a fish doesn't bite a patch where the shark has been seen since it set off" {
  expect eaten_on_arrival(arriving(4), none) > 0
  expect eaten_on_arrival(arriving(4), home + vec2(5, 0)) == 0
}

// In tall grass, its range is 4.98 m. Its mouth is 20 cm ahead of it.
test "a fish doesn't bite where its mouth has overshot its range" {
  expect eaten_on_arrival(arriving(4.75), none) > 0
  expect eaten_on_arrival(arriving(4.85), none) == 0
}

test "a fish at the end of its range crops the near side of its bite, and leaves the far side" {
  var rng = random.new(1), grass = Meadow(), one = arriving(4.75)
  one.swim(lone_head(), edit grass, Cover(), edit rng)
  expect pasture.height_at(grass, home + vec2(4.6, 0)) < 1
  expect pasture.height_at(grass, home + vec2(5.3, 0)) == 1
}

// A hungry fish at (28, 20), which believes in a hole 5 m to its right, and one 6 m to its left.
fn between_holes() -> Fish {
  var one = fish_at(vec2(28, 20), Mood { hunger: utmost })
  for head, x in [3300, 2200] {
    one.mind.beliefs.push(Belief {
      hole: HoleId { head, slot: 0 },
      at: spot(x, 2000),
      has_room: true,
    })
  }

  one
}

const bang = Alarm { at: vec2(28, 21), radius: 3, fright: utmost }

test "a frightened fish dashes for the farther hole, if rock hides the nearer" {
  (rocks, x) = each((Rocks(), 3300), (rocks_at([spot(3000, 2000)]), 2200))
  var one = between_holes(), grass = Meadow(), rng = random.new(1), cover = Cover()
  cover.rocks = rocks
  expect one.notice(bang, rocks) and one.errand is :dashing(refuge) and refuge.at.x == x

  while one.hole_reached() is none and one.age < 60 {
    one.swim(Reef(), edit grass, cover, edit rng)
  }

  expect one.body.is_within(0.4, floor.from_spot(spot(x, 2000)))
}

test "a fleeing fish chooses again as soon as rock is set or lifted" {
  (one_side, both_sides) =
    (rocks_at([spot(3000, 2000)]), rocks_at([spot(3000, 2000), spot(2600, 2000)]))
  var one = between_holes()
  expect one.notice(bang, Rocks())
  one.heed(Rocks(), one_side)
  expect one.errand is :dashing(refuge) and refuge.at.x == 2200
  one.heed(one_side, both_sides)
  expect one.errand is :stranded(_)
  one.heed(both_sides, Rocks())
  expect one.errand is :dashing(refuge) and refuge.at.x == 3300
}

test "a fish in a boulder's shadow doesn't bite, though its mouth is out of it" {
  (y, eats) = each((1905, false), (1895, true))
  var one = arriving(3), grass = lawn(50), rng = random.new(1), cover = Cover()
  cover.rocks = rocks_at([spot(2100, y)])
  one.body.heading = tau / 4
  expect one.mind.dares(senses.patch_at(one.mouth(), grass, cover), cover.rocks)
  one.swim(lone_head(), edit grass, cover, edit rng)
  expect (one.eaten > 0) == eats
}

test "a fish that searches head on into a wall doesn't stay stuck there" {
  var rng = random.new(each(1..=10)), grass = Meadow(), cover = Cover()
  cover.rocks = rocks_at(wall_at(30).map(floor.to_spot))
  var one = fish_at(vec2(28, 20.5), Mood { hunger: 500 })
  for _ in 0..5 {
    (start, age) = (one.body.at, one.age)
    while one.body.is_within(1, start) {
      one.swim(Reef(), edit grass, cover, edit rng)
      expect one.age - age < 3 * body.ticks_per_second
    }
  }
}
