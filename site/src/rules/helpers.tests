import ./rock { Boulder, Rocks }
import ./spots { Spot }

pub fn spot(x: Int, y: Int) -> Spot { Spot { x, y } }

pub fn rocks_at(places: [Spot]) -> Rocks {
  var rocks = Rocks()
  for piece, at in places {
    rocks.set(Boulder { at, piece }) catch _ { panic("there are few") }
  }

  rocks
}
