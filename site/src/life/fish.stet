// A grazing fish: what it's doing, and how it decides what to do next.
import math { tau }
import random { Rng }
import shading { Vec2, direction }
import ../rules/meadow { Cell, Meadow, cell_count }
import ../rules/mind { Belief, HoleId, Mind, Patch, longer_range_closes_no_patch, refuge_from }
import ../rules/mood { Mood, utmost }
import ../rules/rock { Rocks }
import ../rules/spots { Spot }
import ./body { Body, Gait }
import ./cover { Cover }
import ./floor
import ./pasture
import ./reef { Head, Reef }
import ./senses { Alarm }
import ./solid

const amble = Gait { speed: 2.1, agility: 7, response: 0.3 }
const sprint = Gait { speed: 7.5, slowest: 1.5, agility: 16, response: 0.45 }

// A fish's mood changes once in this many ticks.
const ticks_per_heartbeat = 6

// Neighbors notice that a fish has bolted after this many ticks, so a panic spreads as a wave.
const ticks_to_notice = 4

// A fish takes this many ticks to grow from a speck when it settles, or to dwindle as it leaves.
const ticks_to_appear = 36

// A fright that's weaker than this is ignored, so the wave dies out.
const least_fright = 280

pub table Species | title: Str {
  blue_tang       | "Blue tang"
  yellow_tang     | "Yellow tang"
  parrotfish      | "Parrotfish"
  convict         | "Convict surgeonfish"
}

pub type Errand =
  | foraging(Patch)  // The patch is as the fish saw it when it set off.
  | chewing
  | retreating(Belief)  // It sees nothing that it dares to eat.
  | searching(Vec2)     // It has no refuge.
  | dashing(Belief)
  | stranded(Vec2)  // It's frightened, and has no refuge.
  | hiding
  | leaving(Vec2)

// Whether a fish with this mind could be on this errand, at this place among these rocks.
spec fn allows(mind: Mind, errand: Errand, at: Vec2, rocks: Rocks) -> Bool {
  here = floor.to_spot(at)
  match errand {
    :foraging(patch) => mind.dares(patch, rocks)
    :retreating(refuge) | :dashing(refuge) =>
      refuge.is_refuge_from(here, rocks) and mind.beliefs.has(refuge)
    :searching(_) | :stranded(_) =>
      mind.beliefs.all(belief => not belief.is_refuge_from(here, rocks))
    :chewing | :hiding | :leaving(_) => true
  }
}

// The part of that which holds whatever rock there is.
spec fn trusts(mind: Mind, errand: Errand) -> Bool {
  match errand {
    :retreating(refuge) | :dashing(refuge) => refuge.has_room and mind.beliefs.has(refuge)
    else => true
  }
}

pub type Fish {
  pub readonly id: Size,
  pub readonly species: Species,
  pub readonly body: Body,
  pub readonly mind: Mind,
  pub readonly errand: Errand = :chewing,
  pub readonly age: Size = 0,    // In ticks.
  pub readonly eaten: Size = 0,  // In grams.
  pub readonly tucked: F32 = 0,  // How far it has drawn into a hole, from 0 to 1.
  patience: Int = 0,             // The ticks until it thinks again.
  bolted_at: Int? = none,        // Its age when it last bolted.
}
  claim trusts(@mind, @errand)
  // Only a tick of its life calms it, feeds it or makes it hungry. Its beliefs change only as it
  // swims, is turned away or rides in a head.
  claim every pub method except [swim, hide] {
    @mind.mood.scare >= old @mind.mood.scare and @mind.mood.hunger == old @mind.mood.hunger
  }
  claim every pub method except [swim, be_turned_away, ride] { @mind.beliefs == old @mind.beliefs }
  claim every pub method except [swim] { @eaten == old @eaten }

pub fn Fish.new(id: Size, species: Species, at: Vec2, edit rng: Rng) -> Fish {
  mood = Mood { hunger: rng.between(250, 450) }
  Fish { id, species, body: Body { at, heading: F32(rng.float()) * tau }, mind: Mind { mood } }
}

// Whatever it's doing, its own mood and beliefs allow it at this moment, and so does the rock.
pub spec fn Fish.is_sensible(self, rocks: Rocks) -> Bool { allows(@mind, @errand, @body.at, rocks) }

pub spec fn are_sensible(school: [Fish], rocks: Rocks) -> Bool {
  school.all(one => one.is_sensible(rocks))
}

fn Fish.begin(edit self, errand: Errand, patience: Int) {
  proved require trusts(@mind, errand)

  (@errand, @patience) = (errand, patience)
}

// A full fish digests faster than an empty one, so its hunger settles wherever its meals put it.
fn Fish.grow_older(edit self) {
  @age += 1
  @patience -= 1
  if @age % ticks_per_heartbeat == 0 {
    @mind.mood.pass_time(hungrier: 1 + (utmost - @mind.mood.hunger) / 100, calmer: 6)
  }
}

// It drops its errand, which rested on what it believed before.
fn Fish.look_around(edit self, reef: Reef, edit rng: Rng) {
  @errand = :chewing
  @mind.beliefs = senses.look_around(@body.at, @mind.beliefs, reef, edit rng)
}

pub fn Fish.refuge(self, rocks: Rocks) -> Belief? {
  spec here = floor.to_spot(@body.at)
  claim if result is some(nearest) {
    nearest.is_refuge_from(here, rocks) and @mind.beliefs.has(nearest)
  }

  claim every other in @mind.beliefs {
    not other.is_refuge_from(here, rocks)
      or (result is some(nearest) and here.distance_to(nearest.at) <= here.distance_to(other.at))
  }

  refuge_from(@mind.beliefs, floor.to_spot(@body.at), rocks)
}

// It chooses again as soon as rock cuts off its way, or a refuge comes out from behind some.
fn Fish.check_way(edit self, rocks: Rocks) {
  claim @is_sensible(rocks) or (@errand is :foraging(_) and identical(self, old self))

  here = floor.to_spot(@body.at)
  must_choose = match @errand {
    :foraging(patch) => not rocks.is_clear(here, patch.at)
    :retreating(refuge) | :dashing(refuge) => not rocks.is_clear(here, refuge.at)
    :searching(_) | :stranded(_) => @refuge(rocks) is not none
    :chewing | :hiding | :leaving(_) => false
  }

  if not must_choose { return }
  if @is_fleeing() { @flee(direction(@body.heading), rocks) } else { @begin(:chewing, 0) }
}

// Rock has been set or lifted, so it gets out of the way, and drops an errand that no longer holds.
pub fn Fish.heed(edit self, before: Rocks, rocks: Rocks) {
  claim not solid.is_in(rocks, @body.at)
  claim solid.is_in(rocks, old @body.at) or identical(@body, old @body)
  claim if (old self).is_sensible(before) { @is_sensible(rocks) }
  claim old @errand is :hiding or @errand is not :hiding

  if solid.is_in(rocks, @body.at) {
    @body = Body { ..@body, at: solid.way_out(@body.at, before, rocks), speed: 0 }
  }

  if @errand is :foraging(patch) and not @mind.dares(patch, rocks) { @begin(:chewing, 0) }
  @check_way(rocks)
}

// ## Grazing

pub fn Fish.is_grazing(self) -> Bool { @errand is :foraging(_) | :chewing }

// One tick of life in open water.
pub fn Fish.swim(edit self, reef: Reef, edit grass: Meadow, cover: Cover, edit rng: Rng) {
  // All the grass that goes missing goes into this fish.
  claim @eaten - old @eaten == grass.eaten - old grass.eaten and grass.grown == old grass.grown
  claim @eaten >= old @eaten
  claim pasture.is_same_under(cover.rocks, grass, old grass)
  claim old @errand is :hiding or @errand is not :hiding
  claim if (old self).is_sensible(cover.rocks) { @is_sensible(cover.rocks) }

  // It neither enters rock nor passes through it.
  claim if not solid.is_in(cover.rocks, old @body.at) {
    solid.is_clear(cover.rocks, old @body.at, @body.at) and not solid.is_in(cover.rocks, @body.at)
  }

  // Once it has reached its patch, it tries a bite.
  claim if old @errand is :foraging(patch)
      and (old @body).is_within(0.25, floor.from_spot(patch.at)) {
    Fish.bite called
  }

  // It judges a bite by the grass and the cover that are really there.
  claim before Fish.bite(_, meadow, seen) {
    identical(meadow, old grass) and identical(seen, cover)
  }

  @grow_older()
  prove if (old self).is_sensible(cover.rocks) { @is_sensible(cover.rocks) } by {
    if @errand is :foraging(patch) {
      longer_range_closes_no_patch(old @mind, @mind, patch, cover.rocks)
    }
  }

  @tucked *= 0.8
  from = @body.at
  match @errand {
    :foraging(patch) => {
      goal = floor.from_spot(patch.at)
      if @body.is_within(0.25, goal) {
        @bite(edit grass, cover, edit rng)
      } else {
        @body.swim_toward(goal, amble)
      }
    }
    :retreating(refuge) => @body.swim_toward(floor.from_spot(refuge.at), amble)
    :searching(goal) | :leaving(goal) => @body.swim_toward(goal, amble)
    :dashing(refuge) => @body.swim_toward(floor.from_spot(refuge.at), sprint)
    :stranded(goal) => @body.swim_toward(goal, sprint)
    :chewing | :hiding => @body.coast()
  }

  // A search that runs into rock goes on from the new heading, so that it doesn't nose at a wall.
  if solid.fend_off(edit @body, from, cover.rocks) and @errand is :searching(_) { @patience = 0 }
  if not cover.rocks.is_empty() { @check_way(cover.rocks) }
  if @patience <= 0 and @errand is not :leaving(_) { @think(reef, grass, cover, edit rng) }
}

fn Fish.mouth(self) -> Vec2 { @body.at + direction(@body.heading) * 0.2 }

spec fn dares_cell(mind: Mind, cell: Cell, grass: Meadow, cover: Cover) -> Bool {
  mind.dares(senses.patch_at(pasture.center_of(cell), grass, cover), cover.rocks)
}

// It weighs the place again first. The shark may have been seen there since it set off, and its
// mouth is never quite on the patch that it chose. A bite may straddle the brink, so it also weighs
// each cell, and leaves those that it doesn't dare.
fn Fish.bite(edit self, edit grass: Meadow, cover: Cover, edit rng: Rng) {
  // No grass goes missing from any ground that it doesn't dare.
  claim every cell in 0..cell_count {
    grass.cells[cell] == (old grass).cells[cell] or dares_cell(old @mind, cell, old grass, cover)
  }

  claim pasture.is_same_under(cover.rocks, grass, old grass)
  claim before pasture.crop(_, at) {
    (old @mind).dares(senses.patch_at(at, old grass, cover), cover.rocks)
  }

  claim before pasture.crop(_) { (old self).refuge(cover.rocks) is not none }
  claim if (old self).refuge(cover.rocks) is not none
      and (old @mind).dares(senses.patch_at((old self).mouth(), old grass, cover), cover.rocks) {
    pasture.crop called
  }

  // Its mouth may be out of a boulder's shadow while the rest of it has no dash home.
  mouth = @mouth()
  if @refuge(cover.rocks) is none
      or not @mind.dares(senses.patch_at(mouth, grass, cover), cover.rocks) {
    return @begin(:chewing, 0)
  }

  dared = pasture.cells_in_reach(mouth).filter(
    cell => @mind.dares(senses.patch_at(pasture.center_of(cell), grass, cover), cover.rocks)
  )
  grams = pasture.crop(edit grass, mouth, dared)
  @begin(:chewing, rng.between(6, 16))
  @eaten += grams

  // Young shoots are richer than old leaves, so a large bite is only a little better than a small
  // one.
  @mind.mood.feed((F32(grams).sqrt() * 2.25).to_int_clamped(0, utmost))
}

fn Fish.think(edit self, reef: Reef, grass: Meadow, cover: Cover, edit rng: Rng) {
  // It sets off for the best of the patches that it dares, if there's any, and else for its refuge.
  claim every senses.patches_in_view(_) returned patches {
    match @mind.choose(patches, cover.rocks) {
      some(best) => @errand is :foraging(patch) and patch == best
      none => @errand is :retreating(_) | :searching(_)
    }
  }

  claim if @errand is :retreating(refuge) { @refuge(cover.rocks) == refuge }
  claim @mind.mood == old @mind.mood and @is_sensible(cover.rocks)

  @look_around(reef, edit rng)
  if @mind.choose(senses.patches_in_view(@body, grass, cover, edit rng), cover.rocks)
      is some(patch) {
    @begin(:foraging(patch), 120)
  } else if @refuge(cover.rocks) is some(refuge) {
    @begin(:retreating(refuge), 15)
  } else {
    @begin(:searching(senses.somewhere_ahead(@body, 8, 0.7, edit rng)), 20)
  }
}

// ## Fleeing

pub fn Fish.is_fleeing(self) -> Bool { @errand is :dashing(_) | :stranded(_) }

// Returns whether the fish took fright.
pub fn Fish.notice(edit self, alarm: Alarm, rocks: Rocks) -> Bool {
  // However hungry it is, it ignores only a faint fright, unless it's leaving the lagoon.
  claim if alarm.fright_at(old @body.at, rocks) is some(fright) and fright >= least_fright {
    result or @errand is :leaving(_)
  }

  // A fright opens no patch to it, and stops it grazing at once.
  claim every patch: Patch {
    not @mind.dares(patch, rocks) or (old @mind).dares(patch, rocks)
  }

  claim if result { @is_fleeing() or @errand is :hiding } else { identical(self, old self) }
  claim if result {
    alarm.fright_at(@body.at, rocks) is some(fright) and @mind.mood.scare >= fright
  }

  claim if (old self).is_sensible(rocks) { @is_sensible(rocks) }

  fright = alarm.fright_at(@body.at, rocks) else return false
  if fright < least_fright or @errand is :leaving(_) { return false }
  if @errand is not :hiding and not @is_fleeing() {
    @bolted_at = @age
    @flee(@body.at - alarm.at, rocks)
  }

  @mind.mood.startle(fright)
  if @errand is :hiding { @patience = max(@patience, @time_to_hide()) }
  true
}

// It dashes for its nearest refuge, and failing that, straight away.
fn Fish.flee(edit self, away: Vec2, rocks: Rocks) {
  claim match @refuge(rocks) {
    some(nearest) => @errand is :dashing(refuge) and refuge == nearest
    none => @errand is :stranded(_)
  }

  match @refuge(rocks) {
    some(refuge) => @begin(:dashing(refuge), 150)
    none => @begin(:stranded(floor.keep_inside(@body.at + away.normalize_or_zero() * 6, 0.2)), 18)
  }
}

// The alarm that its neighbors get from seeing it bolt. It's weaker than the fish's own scare,
// which may be left over from a worse fright than this one.
pub fn Fish.alarm(self) -> Alarm? {
  if @bolted_at != @age - ticks_to_notice { return none }
  Alarm { at: @body.at, radius: 2.4, fright: @mind.mood.scare * 3 / 4 }
}

// ## Hiding

pub spec fn are_exposed(school: [Fish]) -> Bool { school.all(one => one.errand is not :hiding) }

pub fn Fish.has_reached(self, mouth: Spot) -> Bool { @body.is_within(0.35, floor.from_spot(mouth)) }

// The hole that it believes it has dashed to the mouth of.
pub fn Fish.hole_reached(self) -> HoleId? {
  claim if result is some(hole) {
    any belief in @mind.beliefs {
      belief.hole == hole and belief.has_room and @body.is_within(0.35, floor.from_spot(belief.at))
    }
  }

  :dashing(refuge) = @errand else return none
  if @has_reached(refuge.at) { refuge.hole } else { none }
}

// It was wrong about this hole. It can see that now, so it looks round and tries another.
pub fn Fish.be_turned_away(edit self, reef: Reef, rocks: Rocks, edit rng: Rng) {
  @look_around(reef, edit rng)
  @flee(direction(@body.heading), rocks)
}

// The fish of one hole come out one at a time, since each has a nerve of its own.
fn Fish.time_to_hide(self) -> Int { 30 + @mind.mood.scare / 12 + @id * 37 % 90 }

// A fish that has only just got into a hole is still dashing.
fn Fish.settle_in(edit self) {
  if @errand is not :hiding { @begin(:hiding, @time_to_hide()) }
}

// One tick of life in a hole, where it turns to face out from its seat.
pub fn Fish.hide(edit self, mouth: Vec2, facing: F32) {
  @settle_in()
  @grow_older()
  @tucked += (1 - @tucked) * 0.25
  @body.settle(mouth, facing)
}

// The head that it's hiding in has moved by `shift`. It knows where that head's holes are now, or
// else a fright as it came out would send it dashing to the old place.
pub fn Fish.ride(edit self, head: Head, shift: Vec2) {
  claim @id == old @id and @errand is :hiding and identical(@body.at, old @body.at + shift)

  // It learns nothing else: not which holes have room, nor where any other head is.
  claim @mind.beliefs.size == old @mind.beliefs.size
  claim every k, belief in @mind.beliefs {
    belief == Belief { ..(old @mind.beliefs)[k], at: belief.at }
      and (belief.hole.head == head.id or belief.at == (old @mind.beliefs)[k].at)
  }

  @settle_in()
  @body.at += shift
  for edit belief in @mind.beliefs {
    if belief.hole.head == head.id { belief.at = floor.to_spot(head.mouth(belief.hole.slot)) }
  }
}

pub fn Fish.dares_come_out(self) -> Bool { @errand is :hiding and @patience <= 0 }

pub fn Fish.come_out(edit self) { @begin(:chewing, 0) }

// ## Arriving and leaving

// It knows of no hole, full or not, that it isn't walled off from.
pub fn Fish.is_homeless(self, rocks: Rocks) -> Bool {
  @errand is :searching(_)
    and @mind.beliefs.all(belief => not rocks.is_clear(floor.to_spot(@body.at), belief.at))
}

pub fn Fish.leave(edit self) {
  @begin(:leaving(@body.at + direction(@body.heading) * 10), ticks_to_appear)
}

pub fn Fish.is_gone(self) -> Bool { @errand is :leaving(_) and @patience <= 0 }

// How much of it there is to see, from 0 to 1.
pub fn Fish.presence(self) -> F32 {
  ticks = if @errand is :leaving(_) { @patience } else { @age }
  F32(ticks.clamp(0, ticks_to_appear)) / ticks_to_appear
}
