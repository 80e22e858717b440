// Everything that lives in the lagoon, and the tick that moves it all on.
import random { Rng }
import shading { Vec2 }
import ../rules/meadow { Meadow }
import ../rules/refusal { Refusal }
import ../rules/rock { Boulder, Rocks, most_boulders }
import ./body { tick_seconds, ticks_per_second }
import ./census { Census, ticks_per_census }
import ./cover { Cover }
import ./day
import ./fish { Fish, are_exposed, are_sensible }
import ./floor
import ./layouts { Layout }
import ./pasture
import ./reef { Reef, Stage, site_for }
import ./senses { Alarm }
import ./shark { Shark }
import ./solid

// How often the fish's memory of the shark is brought up to date.
const ticks_per_memory = 6

// The least distance between the middles of a boulder and a head, which keeps every hole open.
const clearance: F32 = 3

// `swimmers` are the fish in open water. The others are inside the reef's holes.
pub type Lagoon {
  pub readonly grass: Meadow,
  pub readonly reef: Reef,
  pub readonly cover: Cover = Cover(),
  pub readonly swimmers: List<Fish> = [],
  pub shark: Shark = Shark(),
  pub readonly ticks: Size = 0,
  census: Census = Census(),
  next_piece: Size = 0,
  rng: Rng,
}
  // A fish can hide only in a hole, where it takes up room.
  claim are_exposed(@swimmers)
  // Whatever a fish is doing, its mood, its beliefs and the rock allow it at this moment.
  claim are_sensible(@swimmers, @cover.rocks)
  // Nothing that the viewer does touches the grass, and only a census changes the number of fish.
  claim every pub method except [tick] { identical(@grass, old @grass) }
  claim every method except [tick] {
    population(@swimmers, @reef) == population(old @swimmers, old @reef)
  }

spec fn population(swimmers: [Fish], reef: Reef) -> Int { swimmers.size + reef.guest_count() }

pub fn Lagoon.new(seed: Int) -> Lagoon {
  Lagoon { grass: Meadow(), reef: Reef(), rng: random.new(seed) }
}

// The lagoon that the viewer first sees, where the fish have already been at work for a while.
pub fn Lagoon.settled(seed: Int) -> Lagoon {
  var lagoon = Lagoon(seed)
  lagoon.arrange(:patch_reefs)
  lagoon.shark.send_away()
  for _ in 0..45 * ticks_per_second { lagoon.tick() }
  lagoon.shark = Shark()
  lagoon
}

fn are_too_close(head: Vec2, boulder: Boulder) -> Bool {
  (head - floor.from_spot(boulder.at)).length() < clearance
}

pub fn Lagoon.plant(edit self, at: Vec2, stage: Stage) {
  claim if fails { identical(self, old self) }
  claim if succeeds {
    @reef.heads.last() is some(head)
      and @cover.rocks.boulders.all(boulder => not are_too_close(head.at, boulder))
  }

  if @is_rocky(site_for(at)) { fail Refusal.head_near_rock }
  @reef.plant(at, stage)
}

fn Lagoon.is_rocky(self, site: Vec2) -> Bool {
  @cover.rocks.boulders.any(boulder => are_too_close(site, boulder))
}

// `head` is an index in the reef's heads, here and in `move` and `lift`.
pub fn Lagoon.enlarge(edit self, head: Int) { @reef.enlarge(head) }

pub fn Lagoon.move(edit self, head: Int, to: Vec2) {
  spec site = site_for(to)
  claim fails == ((old self).is_rocky(site) or (old @reef).is_crowded(site, head))
  claim if fails { identical(self, old self) }

  // It changes nothing about that head but its place, and nothing else in the lagoon.
  claim if succeeds {
    identical(@reef.heads[head].at, site) and @reef.heads[head].is_same_as(old @reef.heads[head])
  }

  claim @reef.heads.size == old @reef.heads.size
  claim every index, other in @reef.heads {
    index == head or identical(other, (old @reef.heads)[index])
  }

  claim identical(self, Lagoon { ..old self, reef: @reef })

  // No move leaves a head on another, on rock, or over the edge.
  claim if succeeds {
    not @reef.is_crowded(@reef.heads[head].at, head) and not @is_rocky(@reef.heads[head].at)
  }

  claim if succeeds and to.is_finite() {
    1 <= @reef.heads[head].at.x <= 63 and 1 <= @reef.heads[head].at.y <= 39
  }

  if @is_rocky(site_for(to)) { fail Refusal.head_near_rock }
  @reef.move(head, to)
}

pub fn Lagoon.lift(edit self, head: Int) { @swimmers.append(@reef.lift(head)) }

// A number for a lone boulder, or for all those of one ridge.
pub fn Lagoon.new_piece(edit self) -> Size {
  @next_piece += 1
  @next_piece - 1
}

// The half centimeter makes it the nearest spot.
fn boulder_at(at: Vec2, piece: Size) -> Boulder { Boulder { at: floor.to_spot(at + 0.005), piece } }

pub fn Lagoon.set_boulder(edit self, at: Vec2, piece: Size) {
  spec wanted = boulder_at(at, piece)
  claim fails
    == (old @cover.rocks.boulders.size == most_boulders
      or @reef.heads.any(head => are_too_close(head.at, wanted)))
  claim if fails { identical(self, old self) }
  claim if succeeds {
    is_permutation(@cover.rocks.boulders, old @cover.rocks.boulders + [wanted])
  }

  boulder = boulder_at(at, piece)
  var rocks = @cover.rocks
  rocks.set(boulder) catch _ { fail Refusal.too_many_boulders }
  if @reef.heads.any(head => are_too_close(head.at, boulder)) { fail Refusal.boulder_near_head }
  @replace_rocks(rocks)
}

// The piece of rock that has the nearest boulder to a place, unless no middle is within `reach`.
pub fn Lagoon.rock_near(self, at: Vec2, reach: F32) -> Size? {
  nearest = try @cover.rocks.boulders.min_by(boulder => floor.to_spot(at).distance_to(boulder.at))
  if (floor.from_spot(nearest.at) - at).length() < reach { nearest.piece } else { none }
}

pub fn Lagoon.lift_rock(edit self, piece: Size) {
  claim @cover.rocks.boulders == (old @cover.rocks.boulders).filter(kept => kept.piece != piece)

  var rocks = @cover.rocks
  rocks.lift(piece)
  @replace_rocks(rocks)
}

fn Lagoon.replace_rocks(edit self, take rocks: Rocks) {
  claim @swimmers.all(swimmer => not solid.is_in(@cover.rocks, swimmer.body.at))

  for done, edit swimmer in @swimmers {
    invariant every index, one in @swimmers {
      if index < done {
        one.is_sensible(rocks) and not solid.is_in(rocks, one.body.at)
      } else {
        one.is_sensible(@cover.rocks)
      }
    }

    swimmer.heed(@cover.rocks, rocks)
  }

  @cover.rocks = rocks
}

// Only the coral and the rock change, so the old halos grow over as the new ones open.
pub fn Lagoon.arrange(edit self, layout: Layout) {
  while not @reef.heads.is_empty() { @lift(0) }
  @replace_rocks(Rocks())
  for planting in layout.plantings() {
    @plant(planting.at, planting.stage) catch _ { panic("a layout's heads all fit") }
  }

  for places in layout.rocks() {
    piece = @new_piece()
    for at in places {
      @set_boulder(at, piece) catch _ { panic("a layout's boulders all fit") }
    }
  }
}

// Calls `visit` with every fish, whether it's in a hole or in the open.
pub fn Lagoon.each_fish(self, visit: fn(Fish)) {
  for head in @reef.heads {
    for hole in head.holes {
      for guest in hole.guests { visit(guest) }
    }
  }

  for swimmer in @swimmers { visit(swimmer) }
}

pub fn Lagoon.find_fish(self, id: Size) -> Fish? {
  var found: Fish? = none
  @each_fish(one => if one.id == id { found = one })
  found
}

// The id of the fish that's nearest to a place, unless there's none within `reach`.
pub fn Lagoon.fish_near(self, at: Vec2, reach: F32) -> Size? {
  var nearest: Size? = none, least = reach
  @each_fish(one => {
    distance = (one.body.at - at).length()
    if distance < least { (nearest, least) = (some(one.id), distance) }
  })

  nearest
}

pub fn Lagoon.tick(edit self) {
  claim if @ticks % ticks_per_census != 0 {
    population(@swimmers, @reef) == population(old @swimmers, old @reef)
  }

  claim @grass.eaten >= old @grass.eaten
  claim pasture.is_same_under(old @cover.rocks, @grass, old @grass)

  @ticks += 1
  @cover.gloom = day.gloom_at(@ticks)
  pasture.grow(edit @grass, @ticks, @cover.rocks)
  @shark.tick(@reef, edit @rng)
  threat = senses.alarm_of(@shark.body, @grass, @cover)
  @swimmers.append(@reef.tick(threat, @cover.rocks))
  @spread_fear(threat)
  if @ticks % ticks_per_memory == 0 { @remember(threat) }
  if @ticks % ticks_per_census == 0 { @census.hold(@reef, @cover.rocks, edit @swimmers, edit @rng) }
  @let_swim()
  @take_shelter()
}

fn Lagoon.let_swim(edit self) {
  // All the grass that's eaten goes into a fish.
  claim @swimmers.sum(one => one.eaten) - (old @swimmers).sum(one => one.eaten)
    == @grass.eaten - old @grass.eaten
  claim @grass.eaten >= old @grass.eaten
  claim pasture.is_same_under(@cover.rocks, @grass, old @grass)

  for edit swimmer in @swimmers { swimmer.swim(@reef, edit @grass, @cover, edit @rng) }
}

// A fish takes fright at the shark itself, or else at a neighbor that has just bolted.
fn Lagoon.spread_fear(edit self, threat: Alarm) {
  bolts = @swimmers.filter_map(swimmer => swimmer.alarm())
  for edit swimmer in @swimmers {
    invariant are_exposed(@swimmers)

    if swimmer.notice(threat, @cover.rocks) { continue }
    for bolt in bolts {
      invariant swimmer.errand is not :hiding

      if not swimmer.is_fleeing() { _ = swimmer.notice(bolt, @cover.rocks) }
    }
  }
}

fn Lagoon.remember(edit self, threat: Alarm) {
  var sighting: Vec2? = none
  @each_fish(watcher => if threat.is_seen_from(watcher.body.at, @cover.rocks) {
    sighting = threat.at
  })

  @cover.remember(sighting, ticks_per_memory * tick_seconds)
}

// Each fish that has reached a hole gets in, or finds out that it can't.
fn Lagoon.take_shelter(edit self) {
  claim before Reef.admit(_, hole, guest) { guest.hole_reached() == hole }

  for index in reverse 0..@swimmers.size {
    hole = @swimmers[index].hole_reached() else continue
    var refused = @reef.admit(hole, @swimmers.swap_remove(index)) else continue
    refused.be_turned_away(@reef, @cover.rocks, edit @rng)
    @swimmers.push(refused)
  }
}
