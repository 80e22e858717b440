// The places where a hunter could lurk unseen.
import shading { Vec2, vec2 }
import ../rules/meadow { Meadow }
import ../rules/mood { Level, utmost }
import ./floor
import ./pasture

// A fish looks this far to each side for grass that's tall enough to hide an ambush.
const glances: [Vec2; 6] = [
  vec2(1.2, 0), vec2(0.6, 1.04), vec2(-0.6, 1.04), vec2(-1.2, 0), vec2(-0.6, -1.04),
  vec2(0.6, -1.04),
]

// Mowing clears the view, so a halo's own edge makes the next mouthful a little safer.
pub fn lurking_at(at: Vec2, grass: Meadow) -> Level {
  var thicket: F32 = 0
  for glance in glances {
    thicket += pasture.height_at(grass, at + glance) / F32(glances.size)
  }

  to_level(thicket * 0.36 + floor.murk_at(at) * 0.9)
}

pub fn to_level(share: F32) -> Level { (share * utmost).to_int_clamped(0, utmost) }
