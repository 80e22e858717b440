// Weathered stone. The boulders only give it a shape, and its crags, cracks and weed are laid over
// all of them at once, so a ridge looks like one piece.
import gpu
import graphics { Frame, RenderPass, Texture }
import shading {
  Camera2d, Quad, Rgb, Rgba, Vec2, black, gray, noise, smoothstep, srgb, transparent, vec2,
}
import ../life/floor
import ../rules/rock { Rocks, boulder_radius }
import ./scene { Scene }

const radius: F32 = boulder_radius / 100
const texels_per_meter = 8

const pale_stone = srgb(0xc4ad96)
const dark_stone = srgb(0x7c6a60)
const weed = srgb(0x776a30)
const crust = srgb(0xeab8ac)

// A texture of how near each place is to the middle of a boulder, or none if there's no rock.
pub fn survey_of(edit frame: Frame, rocks: Rocks) -> Texture? {
  if rocks.is_empty() { return none }
  middles = gpu.Buffer.of(rocks.boulders.map(boulder => floor.from_spot(boulder.at)))
  (width, height) = (floor.width * texels_per_meter, floor.height * texels_per_meter)
  frame.render_to_texture(width, height, transparent, (edit pass) => {
    pass.camera = Camera2d { top_left: Vec2.zero(), size: floor.size }
    pass.draw_quads(
      middles,
      :max,
      middle => Quad.square(middle, radius * 2),
      (pixel, middle) => gray(radius * 2 - (pixel.position_2d() - middle).length()).opaque(),
    )
  })
}

// How far a place is inside the nearest boulder. It's negative outside.
fn depth_at(survey: Texture, at: Vec2) -> F32 { survey.sample(at / floor.size).r - radius }

pub fn draw(edit pass: RenderPass, scene: Scene, survey: Texture) {
  pass.fill_with_alpha(:premultiplied, pixel => color_at(pixel.position_2d(), scene, survey))
}

fn color_at(at: Vec2, scene: Scene, survey: Texture) -> Rgba {
  depth = depth_at(survey, at)
  shadow = smoothstep(-0.4, 0.15, max(depth, depth_at(survey, at - scene.shadow * 0.7))) * 0.62
  if depth < -0.3 { return black.with_alpha(shadow) }

  coverage = scene.coverage(0.08 - depth - crags(at) * 0.26)
  sunward = scene.shadow * -max(0.1, scene.pixel * 1.5)
  slope = (height_at(survey, at - sunward) - height_at(survey, at + sunward)) / sunward.length()
  light = (0.85 + slope / (1.6 + slope.abs()) * 0.85) * (0.55 + smoothstep(-0.1, 0.3, depth) * 0.45)

  // Pale stone catches the moon, which keeps it in sight at night.
  color = surface_at(at, depth, scene) * (light * (1 + scene.gloom * 0.7))
  (color * coverage).with_alpha(max(coverage, shadow))
}

// The top is worn flat, so there's no dip between one boulder of a ridge and the next.
fn height_at(survey: Texture, at: Vec2) -> F32 {
  rough = crags(at)
  smoothstep(-0.3, 0.5, depth_at(survey, at) + (rough - 0.5) * 0.5) * 0.6 + rough * 0.6
}

// From 0 to 1. Each scale of noise is turned, which hides the grid that it's made on.
fn crags(at: Vec2) -> F32 {
  noise(at.rotate(vec2(0.8, 0.5))) * 0.55
    + noise(at.rotate(vec2(-1.2, 2.1))) * 0.3
    + noise(at.rotate(vec2(5.1, 3.3))) * 0.15
}

// Weed grows round the foot, and a pink crust on the top. The finest marks show only from close to.
fn surface_at(at: Vec2, depth: F32, scene: Scene) -> Rgb {
  detail = smoothstep(0.1, 0.02, scene.pixel)
  grain = (noise(at.rotate(vec2(17, -11))) - 0.5) * detail
  patches = crags(at * 1.7 + 40) + grain * 0.2
  crack = smoothstep(0.008 + scene.pixel * 0.25, 0, (crags(at * 0.55 + 9) - 0.5).abs())
  stone = dark_stone
    .mix(pale_stone, smoothstep(0.25, 0.7, crags(at * 0.6 + 20)))
    .mix(weed, smoothstep(0.5, 0.25, patches + depth * 0.2) * 0.8)
    .mix(crust, smoothstep(0.64, 0.72, patches) * 0.6)
  stone * ((1 + grain * 0.45) * (1 - crack * 0.55))
}
