// The places where a hunter could lurk unseen: tall grass, murky water, the dark, beside rock, and
// wherever it was last seen.
import shading { Vec2, mix, smoothstep, vec2 }
import ../rules/meadow { Meadow }
import ../rules/mood { Level, utmost }
import ../rules/rock { Rocks }
import ./floor
import ./pasture

// A fish looks this far to each side for grass that's tall enough to hide an ambush.
const glances: [Vec2; 6] = [
  vec2(1.2, 0), vec2(0.6, 1.04), vec2(-0.6, 1.04), vec2(-1.2, 0), vec2(-0.6, -1.04),
  vec2(0.6, -1.04),
]

// How far round a sighting the dread spreads, and how many seconds the worst of it takes to fade.
const dread_radius: F32 = 6.5
const dread_seconds: F32 = 70

const posts_across = floor.width + 1
const posts_down = floor.height + 1

// The fish share one memory of where the shark has been seen. It's kept from 0 to 1, at posts that
// are a meter apart.
pub type Cover { dread: List<F32>, pub gloom: F32 = 0, pub rocks: Rocks = Rocks() }
  where dread.size == posts_across * posts_down

pub fn Cover.new() -> Cover { Cover { dread: List.filled(posts_across * posts_down, 0) } }

// Mowing clears the view, so a halo's own edge makes the next mouthful a little safer. This leaves
// out the rocks, which a fish's mind weighs for itself.
pub fn Cover.lurking_at(self, at: Vec2, grass: Meadow) -> Level {
  to_level(@concealment_at(at, grass) + @dread_at(at))
}

// How well a hunter that's really there is hidden, from 0 on bare sand to 1.
pub fn Cover.concealment_at(self, at: Vec2, grass: Meadow) -> F32 {
  var thicket: F32 = 0
  for glance in glances {
    thicket += pasture.height_at(grass, at + glance) / F32(glances.size)
  }

  min(thicket * 0.36 + floor.murk_at(at) * 0.9 + @gloom * 0.5, 1)
}

fn Cover.dread_at(self, at: Vec2) -> F32 {
  inside = floor.keep_inside(at, 0)
  (x, y) =
    (inside.x.to_int_clamped(0, floor.width - 1), inside.y.to_int_clamped(0, floor.height - 1))
  (above, below) = (y * posts_across + x, (y + 1) * posts_across + x)
  mix(
    mix(@dread[above], @dread[above + 1], inside.x - F32(x)),
    mix(@dread[below], @dread[below + 1], inside.x - F32(x)),
    inside.y - F32(y),
  )
}

// Dread builds up round a shark for as long as some fish can see it, and fades everywhere else.
pub fn Cover.remember(edit self, sighting: Vec2?, seconds: F32) {
  for edit dread in @dread { dread = max(dread - seconds / dread_seconds, 0) }
  at = sighting else return
  for post, edit dread in @dread {
    distance = (vec2(F32(post % posts_across), F32(post / posts_across)) - at).length()
    nearness = smoothstep(dread_radius, 2, distance)
    dread += max(nearness - dread, 0) * seconds * 1.3
  }
}

pub fn to_level(share: F32) -> Level { (share * utmost).to_int_clamped(0, utmost) }
