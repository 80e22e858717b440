// A ridge that's being drawn: a row of boulders along a path, which make one piece of rock.
import shading { Vec2 }
import ../rules/refusal { Refusal }
import ./lagoon { Lagoon }

pub const boulder_spacing: F32 = 1

// A path that ends this little short of the next boulder still gets it.
const slack: F32 = 0.01

pub type Ridge {
  pub readonly piece: Size,
  pub readonly tip: Vec2,    // How far the path has been drawn.
  last: Vec2? = none,        // The place of the latest boulder, even if that was left out.
  told: List<Refusal> = [],  // The reasons that it has given.
}

// It has no boulders until it's extended.
pub fn Ridge.new(piece: Size, start: Vec2) -> Ridge { Ridge { piece, tip: start } }

// Draws the path straight on to a place, and sets all the boulders that fit. Then if it left one
// out, for a reason that it hasn't given yet, it fails with that.
pub fn Ridge.extend(edit self, to: Vec2, edit lagoon: Lagoon) {
  var news: Refusal? = none
  while @next_place(to) is some(at) {
    (@last, @tip) = (some(at), at)
    lagoon.set_boulder(at, @piece) catch refusal {
      if not @told.has(refusal) { news = refusal }
    }
  }

  @tip = to
  reason = news else return
  @told.push(reason)
  fail reason
}

// Where the path gets a meter from the last boulder, if it does on its way to this place.
fn Ridge.next_place(self, to: Vec2) -> Vec2? {
  last = @last else return @tip
  if (to - last).length() < boulder_spacing - slack { return none }
  way = (to - @tip).normalize_or_zero()
  (ahead, aside) = (way.dot(last - @tip), way.cross(last - @tip))
  @tip + way * (ahead + (boulder_spacing * boulder_spacing - aside * aside).sqrt())
}
