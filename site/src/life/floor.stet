// The shape of the sea floor. Places are in meters from the top left corner, with y running down.
import shading { Vec2, noise, sin, smoothstep, vec2 }
import ../rules/spots { Spot, farthest }

pub const width = 64
pub const height = 40
pub const size: Vec2 = vec2(width, height)

// The rules work in whole centimeters.
pub fn to_spot(at: Vec2) -> Spot {
  Spot {
    x: (at.x * 100).to_int_clamped(-farthest, farthest),
    y: (at.y * 100).to_int_clamped(-farthest, farthest),
  }
}

pub fn from_spot(spot: Spot) -> Vec2 { vec2(F32(spot.x), F32(spot.y)) / 100 }

// The nearest place that's at least `margin` inside the edges.
pub fn keep_inside(at: Vec2, margin: F32) -> Vec2 {
  at.max(vec2(margin, margin)).min(size - margin)
}

// How deep and dim the water is, from 0 on the flats to 1 in the tidal channel and the blue hole.
// The fish and the shaders both call this, so what looks dark is what they fear.
pub fn murk_at(at: Vec2) -> F32 {
  channel_x = 44 + at.y * 0.36 + sin(at.y * 0.21 + 2.6) * 3.4
  from_channel = (at.x - channel_x).abs() * 0.8
  from_blue_hole = (at - vec2(8.5, 30)).length() * 0.8 - 0.4
  ragged = noise(at * 0.22) * 2 + noise(at * 0.7) * 0.6
  smoothstep(7.2, 1.4, min(from_channel, from_blue_hole) + ragged)
}
