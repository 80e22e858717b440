import math { tau }
import random { Rng }
import shading { Vec2, direction, vec2 }
import ../rules/meadow { Grams, Meadow, cell_count, tallest }
import ../rules/mind { HoleId }
import ./body { ticks_per_second }
import ./fish { Fish }
import ./floor
import ./lagoon { Lagoon }
import ./pasture
import ./reef { Reef, Stage }
import ./solid

pub fn run_for(edit lagoon: Lagoon, seconds: Int) {
  for _ in 0..seconds * ticks_per_second { lagoon.tick() }
}

// The mean height of the grass on a circle, from 0 to 1.
pub fn height_around(lagoon: Lagoon, center: Vec2, radius: F32) -> F32 {
  var sum: F32 = 0
  for k in 0..24 {
    sum += pasture.height_at(lagoon.grass, center + direction(F32(k) * tau / 24) * radius)
  }

  sum / 24
}

// How far from its center a halo is more sand than grass.
pub fn halo_radius(lagoon: Lagoon, center: Vec2) -> F32 {
  var radius: F32 = 1
  while height_around(lagoon, center, radius) < 0.5 { radius += 0.1 }
  radius
}

pub fn all_fish(lagoon: Lagoon) -> List<Fish> {
  var found = List<Fish>()
  lagoon.each_fish(one => found.push(one))
  found
}

pub fn fish_by_id(lagoon: Lagoon) -> Map<Size, Fish> {
  Map.of(all_fish(lagoon), one => (one.id, one))
}

pub fn roll_call(lagoon: Lagoon) -> List<Size> { all_fish(lagoon).map(one => one.id).sorted() }

// The ids of the fish in each hole of the first head.
pub fn lodgers(lagoon: Lagoon) -> List<List<Size>> {
  lagoon.reef.heads[0].holes.map(hole => hole.guests.map(guest => guest.id))
}

// Runs one tick, and expects that no fish is lost, doubled or sent through rock, and that all
// that's eaten goes into a fish.
pub fn tick_soundly(edit lagoon: Lagoon) {
  (before, eaten_before) = (fish_by_id(lagoon), lagoon.grass.eaten)
  lagoon.tick()
  everyone = all_fish(lagoon)
  ids = Set.of(everyone.map(one => one.id))
  expect ids.size == everyone.size
  expect before.all((id, one) => ids.has(id) or one.is_gone())
  expect everyone.sum(one => one.eaten - (before.get(one.id)?.eaten else 0))
    == lagoon.grass.eaten - eaten_before
  expect lagoon.swimmers.all(
    swimmer => swimmer.errand is not :hiding and swimmer.body.at.is_finite()
  )
  for one in everyone {
    from = before.get(one.id)?.body.at else one.body.at
    expect solid.is_clear(lagoon.cover.rocks, from, one.body.at)
  }

  for swimmer in lagoon.swimmers {
    if swimmer.errand is :dashing(refuge) {
      expect refuge.has_room and swimmer.mind.beliefs.has(refuge)
      expect lagoon.cover.rocks.is_clear(floor.to_spot(swimmer.body.at), refuge.at)
    }
  }
}

// An empty lagoon, which the shark has left.
pub fn at_peace(seed: Int = 1) -> Lagoon {
  var lagoon = Lagoon(seed)
  lagoon.shark.send_away()
  run_for(edit lagoon, 15)
  lagoon
}

// The same, with a head at each of these places.
pub fn with_heads(places: [Vec2], stage: Stage = :medium) -> Lagoon {
  var lagoon = at_peace()
  for at in places { lagoon.plant(at, stage) }
  lagoon
}

// Clear water, far from the edges and the channel, where a test puts its only head.
pub const middle = vec2(28, 20)

// A lone head, with a halo that has had time to open.
pub fn with_halo(seed: Int = 1) -> Lagoon {
  var lagoon = at_peace(seed)
  lagoon.plant(middle, :medium)
  run_for(edit lagoon, 60)
  lagoon
}

// Fills a hole with fish, which stay there for as long as the reef isn't ticked.
pub fn fill(edit reef: Reef, hole: HoleId, edit rng: Rng) {
  mouth = reef.heads[hole.head].mouth(hole.slot)
  while reef.admit(hole, Fish(0, :convict, mouth, edit rng)) is none {}
}

// A meadow that's cropped to the same height everywhere.
pub fn lawn(height: Grams) -> Meadow {
  var grass = Meadow()
  for cell in 0..cell_count { _ = grass.bite(cell, tallest - height) }
  grass
}

// A whole bite, such as a fish takes when it dares all of it.
pub fn mow(edit grass: Meadow, at: Vec2) -> Size {
  pasture.crop(edit grass, at, pasture.cells_in_reach(at))
}

// Sets boulders as one piece of rock.
pub fn lay(edit lagoon: Lagoon, places: [Vec2]) {
  piece = lagoon.new_piece()
  for at in places { lagoon.set_boulder(at, piece) }
}

// The places of a wall that runs from 14 m to 26 m down.
pub fn wall_at(x: F32) -> List<Vec2> { List.filled_by(13, k => vec2(x, F32(14 + k))) }

// The places of a closed ring, 4 m from its center.
pub fn pen_round(center: Vec2) -> List<Vec2> {
  List.filled_by(25, k => center + direction(F32(k) * tau / 25) * 4)
}
