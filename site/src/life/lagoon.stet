// Everything that lives in the lagoon, and the tick that moves it all on.
import ../rules/meadow { Meadow }
import ./pasture

pub type Lagoon { pub readonly grass: Meadow, pub readonly ticks: Size = 0 }

pub fn Lagoon.new() -> Lagoon { Lagoon { grass: Meadow() } }

pub fn Lagoon.tick(edit self) {
  @ticks += 1
  pasture.grow(edit @grass, @ticks)
}
