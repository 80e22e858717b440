// A grazing fish: what it's doing, and how it decides what to do next.
import math { tau }
import random { Rng }
import shading { Vec2, direction }
import ../rules/meadow { Meadow }
import ../rules/mind { Mind, Patch, refuge_from }
import ../rules/mood { Mood, utmost }
import ./body { Body, Gait }
import ./cover
import ./floor
import ./pasture
import ./reef { Reef }
import ./senses

const amble = Gait { speed: 2.1, agility: 7, response: 0.3 }

// A fish's mood changes once in this many ticks.
const ticks_per_heartbeat = 6

// How far away each of the patches that a fish considers may be. Most are just ahead of it.
const reaches: [F32; 8] = [0.7, 0.9, 1.2, 1.5, 1.8, 2.4, 3.5, 6]

// A fish that's `retreating` has found nothing that it dares to eat, and one that's `searching`
// knows of no hole with room.
pub type Errand = foraging(Vec2) | chewing | retreating(Vec2) | searching(Vec2)

pub table Species | title: Str {
  blue_tang       | "Blue tang"
  yellow_tang     | "Yellow tang"
  parrotfish      | "Parrotfish"
  convict         | "Convict surgeonfish"
}

// `patience` is the number of ticks until it next thinks again, and `eaten` is in grams.
pub type Fish {
  pub readonly id: Size,
  pub readonly species: Species,
  pub readonly body: Body,
  pub readonly mind: Mind,
  pub readonly errand: Errand = :chewing,
  pub readonly age: Size = 0,
  pub readonly eaten: Size = 0,
  patience: Int = 0,
}

pub fn Fish.new(id: Size, species: Species, at: Vec2, edit rng: Rng) -> Fish {
  mood = Mood { hunger: rng.between(250, 450) }
  Fish { id, species, body: Body { at, heading: F32(rng.float()) * tau }, mind: Mind { mood } }
}

pub fn Fish.tick(edit self, reef: Reef, edit grass: Meadow, edit rng: Rng) {
  @grow_older()
  match @errand {
    :foraging(patch) if @body.is_within(0.25, patch) => @bite(edit grass, edit rng)
    :foraging(goal) | :retreating(goal) | :searching(goal) => @body.swim_toward(goal, amble)
    :chewing => @body.coast()
  }

  if @patience <= 0 { @think(reef, grass, edit rng) }
}

// A full fish digests faster than an empty one, so its hunger settles wherever its meals put it.
fn Fish.grow_older(edit self) {
  @age += 1
  @patience -= 1
  if @age % ticks_per_heartbeat == 0 {
    @mind.mood.pass_time(hungrier: 1 + (utmost - @mind.mood.hunger) / 100, calmer: 8)
  }
}

// Young shoots are richer than old leaves, so a large mouthful is only a little better than a small
// one.
fn Fish.bite(edit self, edit grass: Meadow, edit rng: Rng) {
  grams = pasture.crop(edit grass, @body.at + direction(@body.heading) * 0.2)
  @eaten += grams
  @mind.mood.feed((F32(grams).sqrt() * 2.7).to_int_clamped(0, utmost))
  @begin(:chewing, rng.between(6, 16))
}

fn Fish.begin(edit self, errand: Errand, patience: Int) {
  (@errand, @patience) = (errand, patience)
}

fn Fish.think(edit self, reef: Reef, grass: Meadow, edit rng: Rng) {
  @mind.beliefs = senses.look_around(@body.at, @mind.beliefs, reef, edit rng)
  if @mind.choose(@patches_in_view(grass, edit rng)) is some(patch) {
    @begin(:foraging(floor.from_spot(patch.at)), 120)
  } else if refuge_from(@mind.beliefs, floor.to_spot(@body.at)) is some(refuge) {
    @begin(:retreating(floor.from_spot(refuge.at)), 15)
  } else {
    @begin(:searching(@somewhere_ahead(8, 0.7, edit rng)), 20)
  }
}

fn Fish.patches_in_view(self, grass: Meadow, edit rng: Rng) -> List<Patch> {
  reaches.map(reach => {
    at = @somewhere_ahead(reach, 2.4, edit rng)
    Patch {
      at: floor.to_spot(at),
      mouthful: cover.to_level(pasture.height_at(grass, at).sqrt()),
      lurking: cover.lurking_at(at, grass),
    }
  })
}

// A random place that's at most `reach` away, and at most `spread` radians to either side.
fn Fish.somewhere_ahead(self, reach: F32, spread: F32, edit rng: Rng) -> Vec2 {
  (side, distance) = rng.float32_pair()
  way = direction(@body.heading + (side * 2 - 1) * spread) * (reach * (0.6 + distance * 0.4))
  floor.keep_inside(@body.at + way, 0.2)
}
