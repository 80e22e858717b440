// Everything that lives in the lagoon, and the tick that moves it all on.
import random { Rng }
import shading { Vec2 }
import ../rules/meadow { Meadow }
import ./body { ticks_per_second }
import ./fish { Fish, Species }
import ./layouts
import ./pasture
import ./reef { Head, Reef, Stage }
import ./shark { Shark }

// `swimmers` are the fish in open water.
pub type Lagoon {
  pub readonly grass: Meadow,
  pub readonly reef: Reef,
  pub readonly swimmers: List<Fish> = [],
  pub shark: Shark = Shark(),
  pub readonly ticks: Size = 0,
  next_fish: Size = 0,
  rng: Rng,
}

pub fn Lagoon.new(seed: Int) -> Lagoon {
  Lagoon { grass: Meadow(), reef: Reef(), rng: random.new(seed) }
}

// The lagoon that the viewer first sees, where the fish have already been at work for a while.
pub fn Lagoon.settled(seed: Int) -> Lagoon {
  var lagoon = Lagoon(seed)
  for planting in layouts.patch_reefs {
    lagoon.plant(planting.at, planting.stage) catch _ { panic("a layout's heads all fit") }
  }

  lagoon.shark.send_away()
  for _ in 0..45 * ticks_per_second { lagoon.tick() }
  lagoon.shark = Shark()
  lagoon
}

// A new head comes with as many fish as it has room for.
pub fn Lagoon.plant(edit self, at: Vec2, stage: Stage) {
  @reef.plant(at, stage)
  head = @reef.heads[@reef.heads.size - 1]
  for _ in 0..head.capacity() {
    @swimmers.push(Fish(@next_fish, species_for(head, edit @rng), head.at, edit @rng))
    @next_fish += 1
  }
}

// Most of a head's fish are of one kind, so the viewer can see them mingle along a corridor.
fn species_for(head: Head, edit rng: Rng) -> Species {
  kinds = Species.all.size
  Species.all[if rng.chance(0.7) { head.id % kinds } else { rng.below(kinds) }]
}

pub fn Lagoon.tick(edit self) {
  @ticks += 1
  pasture.grow(edit @grass, @ticks)
  @reef.tick()
  @shark.tick(@reef, edit @rng)
  for edit swimmer in @swimmers { swimmer.tick(@reef, edit @grass, edit @rng) }
}
