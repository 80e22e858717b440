// Arrangements of coral heads to start from.
import shading { Vec2, vec2 }
import ./reef { Stage }

pub data Planting { at: Vec2, stage: Stage }

// It has some of everything: lone halos, merged ones, a corridor, and one that the channel stunts.
pub const patch_reefs = [
  Planting { at: vec2(11, 16.5), stage: :medium },
  Planting { at: vec2(24.5, 9), stage: :large },
  Planting { at: vec2(35.5, 11), stage: :medium },
  Planting { at: vec2(22, 28), stage: :large },
  Planting { at: vec2(36, 25), stage: :medium },
  Planting { at: vec2(40.5, 29), stage: :small },
  Planting { at: vec2(50.5, 27.5), stage: :small },
  Planting { at: vec2(56, 13), stage: :medium },
]
