// The floor under the grass: rippled sand where it's bare, and leaf litter where it's thick.
import graphics { RenderPass, Texture }
import shading { Rgb, Vec2, direction, noise, sin, smoothstep, srgb, vec2 }
import ../spiral { golden_angle }
import ./ground { ground_at }
import ./scene { Scene }

const pale_sand = srgb(0xfff6de)
const dull_sand = srgb(0xd5d5b0)
const fringe = srgb(0x84c29c)
const stubble = srgb(0x86ad68)
const leaf_litter = srgb(0x173f36)

pub fn draw(edit pass: RenderPass, scene: Scene, survey: Texture) {
  pass.fill(pixel => color_at(pixel.position_2d(), scene, survey))
}

fn color_at(at: Vec2, scene: Scene, survey: Texture) -> Rgb {
  grain = noise(at * 5.3)
  height = ground_at(survey, at).grass + (grain - 0.5) * 0.1
  shaded = smoothstep(0.4, 1, ground_at(survey, at - scene.shadow * 0.5).grass) * 0.3
  sand = sand_at(at, grain).mix(fringe, smoothstep(0, 0.75, grass_near(survey, at))) * (1 - shaded)
  sand
    .mix(stubble, smoothstep(0.03, 0.4, height) * 0.7)
    .mix(leaf_litter, smoothstep(0.35, 0.95, height))
}

// Fallen leaves stain the sand for a meter or so from the meadow's edge.
fn grass_near(survey: Texture, at: Vec2) -> F32 {
  var sum: F32 = 0
  for k in 0..8 {
    sum += ground_at(survey, at + direction(F32(k) * golden_angle) * (0.4 + F32(k) * 0.15)).grass
  }

  sum / 8
}

// The swell combs the sand into ripples, and bits of shell collect in the duller patches.
fn sand_at(at: Vec2, grain: F32) -> Rgb {
  drift = noise(at * 0.55)
  paleness = smoothstep(0.1, 0.8, drift * 0.6 + noise(at * 0.23) * 0.4)
  phase = at.dot(vec2(13, 7)) + drift * 11 + noise(at * 1.5) * 3.5
  ripple = sin(phase + sin(phase) * 0.5) * (0.03 + drift * 0.07)
  shell = smoothstep(0.62, 0.8, noise(at.rotate(vec2(11, 7))) * grain) * (1.2 - paleness)
  dull_sand.mix(pale_sand, paleness) * (0.95 + ripple + grain * 0.06 - shell * 0.4)
}
