// The water between the floor and the viewer, which bends, tints and dapples all that's under it.
import graphics { Texture }
import shading { Rgb, Vec2, black, direction, exp, fract, noise, rgb, sin, smoothstep, srgb, vec2 }
import ./ground { Ground, ground_at }
import ./scene { Scene, sparkle }
import ./shadow

// How much of each color a meter of water absorbs.
const absorption = rgb(0.52, 0.06, 0.04)
const shallow_glow = srgb(0x14a8b4)
const deep_glow = srgb(0x0b4f88)
const skylight = rgb(0, 0.008, 0.024)
const sunlit_water = rgb(0.9, 1.3, 1)

// The color that the viewer sees at `uv`, where `below` is a picture of the floor and its animals.
pub fn look_through(uv: Vec2, scene: Scene, below: Texture, survey: Texture) -> Rgb {
  at = scene.camera.top_left + uv * scene.camera.size
  here = ground_at(survey, at)
  ring = ring_at(at, scene)
  ripple = ripple_at(at, scene.time) + (at - scene.splash.at).normalize_or_zero() * (ring * 7)
  seen = below.sample(uv + ripple * (0.018 + here.murk * 0.05) / scene.camera.size).rgb()

  // The shark's shadow is faint in murky water, for the viewer as for the fish.
  hidden = shadow.darkness_at(at + ripple * 0.03, scene.shark) * (0.86 - here.murk * 0.36)
  sun = (1 - cloud_at(at, scene.time) * 0.26) * (1 - hidden)
  dapple = caustics(at + ripple * 0.2, scene.time) * (1 - here.murk) * sun.powi(4)
  lit = seen * (sun * (1 + dapple * 0.3)) + sunlit_water * (dapple * 0.03 + max(ring, 0) * 0.2)

  by_day = tinted(lit, here, sun * (1 + scene.swell(at) * 0.09)) + skylight * hidden
  vignette = 1.08 - (uv - 0.5).length_squared() * 0.55
  (by_day * scene.sunlight + plankton_at(at, hidden, ring, scene)) * vignette
}

// Water takes the red out of a color, and adds a glow of its own that's bluer where it's deep.
fn tinted(color: Rgb, here: Ground, sun: F32) -> Rgb {
  depth = 1.1 + (1 - here.shoal) * 0.9 + here.murk * here.murk * 4
  clarity = exp(depth * -0.085 - here.murk * here.murk * 0.5)
  glow = shallow_glow.mix(deep_glow, smoothstep(0, 1, here.murk)) * sun
  glow.mix(color * (absorption * -depth).map(exp), clarity)
}

// At night, plankton glitter here and there, and blaze along a splash and round the shark.
fn plankton_at(at: Vec2, hidden: F32, ring: F32, scene: Scene) -> Rgb {
  if scene.gloom == 0 { return black }
  stirred = smoothstep(0, 0.25, hidden) * smoothstep(0.6, 0.3, hidden) + max(ring, 0) * 2
  specks = noise(at.rotate(vec2(5, 3)) + scene.time * 0.3)
    * noise(at.rotate(vec2(-4, 6)) - scene.time * 0.4)
  sparkle
    * (scene.gloom * (smoothstep(0.78, 1, specks) * 0.5 + stirred * (0.06 + specks * specks * 0.9)))
}

// Brightens a color by what the shallows will take from it, for things that are near the surface.
pub fn undimmed(color: Rgb) -> Rgb { color * (absorption * 1.5).map(exp) }

// The slope of the small waves on the surface.
fn ripple_at(at: Vec2, time: F32) -> Vec2 {
  vec2(
    sin(at.dot(vec2(1.3, 2.3)) + time * 1.7) + sin(at.dot(vec2(-3.1, 1.9)) + time * 2.3) * 0.6,
    sin(at.dot(vec2(2.5, -0.9)) - time * 1.5) + sin(at.dot(vec2(1.1, 3.7)) - time * 2.1) * 0.6,
  )
}

// The height of the waves that spread from a splash.
fn ring_at(at: Vec2, scene: Scene) -> F32 {
  age = scene.time - scene.splash.time
  if age > 4 { return 0 }
  past_front = (at - scene.splash.at).length() - 0.8 - age * 2.6
  sin(past_front * 7 + 1.5) * exp(-past_front * past_front * 1.2 - age * 1.5)
}

fn cloud_at(at: Vec2, time: F32) -> F32 {
  drifted = at * 0.035 - vec2(0.016, 0.007) * time
  smoothstep(0.58, 0.85, noise(drifted) * 0.8 + noise(drifted * 3.1) * 0.2)
}

// The net of light that waves focus on the floor. Bubbles of shade circle in the squares of a grid,
// and it's bright along the seams, where the two nearest are about as near as each other.
fn caustics(place: Vec2, time: F32) -> F32 {
  at = place + direction(noise(place * 0.4 + time * 0.1) * 7) * 0.4
  square = at - at.map(fract)
  var nearest: F32 = 2, second: F32 = 2
  for k in 0..9 {
    neighbor = square + vec2(F32(k % 3), F32(k / 3)) - 1
    phase = fract(sin(neighbor.dot(vec2(1.29, 7.82))) * 437.5)
    distance =
      (neighbor + 0.5 + direction(phase * 40 + time * (phase - 0.5) * 2.4) * 0.38 - at).length()
    (nearest, second) = (min(nearest, distance), min(second, max(nearest, distance)))
  }

  exp((nearest - second) * 7) * nearest * nearest * 3
}
