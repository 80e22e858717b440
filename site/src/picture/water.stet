// The water between the floor and the viewer, which bends, tints and dapples all that's under it.
import graphics { Texture }
import shading { Rgb, Vec2, exp, fract, noise, rgb, sin, smoothstep, srgb, vec2 }
import ../life/floor
import ./scene { Scene }

// How much of each color a meter of water absorbs.
const absorption = rgb(0.42, 0.075, 0.085)
const shallow_glow = srgb(0x14a8b4)
const deep_glow = srgb(0x0b4f88)
const sunlit_water = rgb(0.9, 1.3, 1)

// The color that the viewer sees at `uv`, where `below` is a picture of the floor and its animals.
pub fn look_through(uv: Vec2, scene: Scene, below: Texture, ground: Texture) -> Rgb {
  at = scene.camera.top_left + uv * scene.camera.size
  here = ground.sample(at / floor.size)
  ripple = ripple_at(at, scene.time)
  seen = below.sample(uv + ripple * (0.018 + here.g * 0.05) / scene.camera.size).rgb()

  sun = 1 - cloud_at(at, scene.time) * 0.26
  dapple = caustics(at + ripple * 0.16, scene.time) * (1 - here.g) * sun.powi(4)
  lit = seen * (sun * (1.02 + dapple * 0.4)) + sunlit_water * (dapple * 0.05)

  depth = 1 + (1 - here.b) * 0.7 + here.g * here.g * 4
  glow = shallow_glow.mix(deep_glow, smoothstep(0, 1, here.g)) * (sun + scene.swell(at) * 0.09)
  color =
    glow.mix(lit * (absorption * -depth).map(exp), exp(depth * -0.085 - here.g * here.g * 0.5))
  color * (1.08 - (uv - 0.5).length_squared() * 0.55)
}

// The slope of the small waves on the surface.
fn ripple_at(at: Vec2, time: F32) -> Vec2 {
  vec2(
    sin(at.dot(vec2(1.3, 2.3)) + time * 1.7) + sin(at.dot(vec2(-3.1, 1.9)) + time * 2.3) * 0.6,
    sin(at.dot(vec2(2.5, -0.9)) - time * 1.5) + sin(at.dot(vec2(1.1, 3.7)) - time * 2.1) * 0.6,
  )
}

fn cloud_at(at: Vec2, time: F32) -> F32 {
  drifted = at * 0.035 - vec2(0.016, 0.007) * time
  smoothstep(0.58, 0.85, noise(drifted) * 0.8 + noise(drifted * 3.1) * 0.2)
}

// The net of light that waves focus on the floor. Three lattices slide over each other, and it's
// bright wherever a place is far from the points of all three.
fn caustics(at: Vec2, time: F32) -> F32 {
  var nearest: F32 = 1, lattice = at * 0.62
  for _ in 0..3 {
    lattice = lattice.rotate(vec2(0.55, 0.74)) + vec2(0.11, 0.06) * time
    nearest = min(nearest, (lattice.map(fract) - 0.5).length())
  }

  min((nearest * 2.1).powi(5), 1.3)
}
