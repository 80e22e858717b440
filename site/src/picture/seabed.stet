// The sand, and the seagrass that grows from it.
import gpu
import graphics { Frame, RenderPass, Texture }
import math { tau }
import shading {
  Rgb, Rgba, Vec2, Vec4, direction, mix, noise, random, rgb, rgba, sin, smoothstep, srgb,
  transparent, vec2,
}
import ../life/floor
import ../rules/meadow { Meadow, columns, rows, tallest }
import ./scene { Scene, mottle }

const blade_count = 100_000
const blade_width: F32 = 0.085

const pale_sand = srgb(0xfff7e2)
const dull_sand = srgb(0xcfd3b2)
const fringe = srgb(0x8cc7a0)
const stubble = srgb(0x86ad68)
const leaf_litter = srgb(0x173f36)
const deep_green = srgb(0x1e633e)
const fresh_green = srgb(0x57923f)
const olive = srgb(0x8c9a42)

// A texture of the whole floor. Its red is the grass's height, a little smoothed. Its green is the
// murk, and its blue says which shade of green grows there.
pub fn survey(edit frame: Frame, grass: Meadow) -> Texture {
  grams = gpu.Buffer.of(grass.cells.map(cell => F32(cell)))
  frame.render_to_texture(columns, rows, transparent, (edit pass) => pass.fill(pixel => {
    var sum: F32 = 0
    for down in -1..=1 {
      for across in -1..=1 {
        x = (pixel.column() + across).clamp(0, columns - 1)
        y = (pixel.row() + down).clamp(0, rows - 1)
        sum += grams.items()[y * columns + x] * F32((2 - across.abs()) * (2 - down.abs()))
      }
    }

    at = pixel.uv * floor.size
    rgb(sum / (16 * tallest), floor.murk_at(at), mottle(at * 0.16))
  }))
}

pub fn draw(edit pass: RenderPass, scene: Scene, ground: Texture) {
  pass.fill(pixel => floor_color(pixel.position_2d(), scene, ground))

  // The blades are one long list of triangles, which some GPUs draw far faster than instances.
  pass.draw(
    :triangles,
    blade_count * 3,
    1,
    :alpha,
    (corner, _) => blade_corner(corner % 3, corner / 3, scene, ground),
    (_, leaf, _) => leaf.color_at(),
  )
}

fn height_at(ground: Texture, at: Vec2) -> F32 { ground.sample(at / floor.size).r }

// Between the blades, the floor darkens as the grass thickens, and tall grass shades the sand.
fn floor_color(at: Vec2, scene: Scene, ground: Texture) -> Rgb {
  grain = noise(at * 5.3)
  height = height_at(ground, at) + (grain - 0.5) * 0.1
  shade = smoothstep(0.4, 1, height_at(ground, at - scene.shadow * 0.5)) * 0.3
  sand =
    sand_color(at, grain).mix(fringe, smoothstep(0, 0.75, grass_near(ground, at))) * (1 - shade)
  sand
    .mix(stubble, smoothstep(0.03, 0.4, height) * 0.7)
    .mix(leaf_litter, smoothstep(0.35, 0.95, height))
}

// Fallen leaves stain the sand for a meter or so from the meadow's edge.
fn grass_near(ground: Texture, at: Vec2) -> F32 {
  var sum: F32 = 0
  for k in 0..8 {
    sum += height_at(ground, at + direction(F32(k) * 2.4) * (0.4 + F32(k) * 0.13))
  }

  sum / 8
}

fn sand_color(at: Vec2, grain: F32) -> Rgb {
  drift = noise(at * 0.55)
  ripple = sin(at.dot(vec2(11, 6)) + drift * 13 + noise(at * 1.7) * 3)
  dull_sand.mix(pale_sand, smoothstep(0.1, 0.8, drift * 0.6 + noise(at * 0.23) * 0.4))
    * (0.93 + ripple * drift * 0.07 + grain * 0.06)
}

// A point of a blade's triangle. `along` runs from 0 at its root to 1 at its point, and `across`
// from
// -1 to 1 over its base.
data Leaf { color: Rgb, opacity: F32, along: F32, across: F32 }

// The ribbon is cut out of the triangle with a round tip, and is darker toward its root.
fn Leaf.color_at(self) -> Rgba {
  outline = vec2(@across * 2, (@along / 0.3 - 1).powi(4)).length()
  (@color * (0.45 + @along * 1.25)).with_alpha(@opacity * smoothstep(1, 0.45, outline))
}

// A blade leans with the current. Its length is the grass's real height,
// and each blade shows only once the grass has passed its own threshold, so stubble is sparse too.
fn blade_corner(corner: Size, blade: Size, scene: Scene, ground: Texture) -> (Vec4, Leaf)? {
  root = vec2(random(blade *% 4), random(blade *% 4 +% 1)) * (floor.size + 1) - 0.5
  (vigor, twist) = (random(blade *% 4 +% 2), random(blade *% 4 +% 3))
  here = ground.sample(root / floor.size)
  height = here.r * smoothstep(0, 0.15, here.r - 0.55 * (1 - vigor))
  if height < 0.02 { return none }

  swell = scene.swell(root)
  current = direction(here.b * 5 - 2.1) * 0.5 + vec2(0.5, 0.28) * (swell + 0.5)
  lean = current + direction(twist * tau + scene.time * 0.2) * 0.42
  span = lean * (height * (0.7 + vigor * 0.7))

  // A blade that's thinner than a pixel would flicker, so it's drawn wider and fainter.
  (along, across) = (F32(corner % 2), F32(corner) - 1)
  drawn_width = max(blade_width, scene.pixel * 1.7)
  at = root + span * along + span.normalize_or_zero().perpendicular() * (across * drawn_width)

  // Blades that the swell lays flat show more of their faces to the sun.
  green = deep_green.mix(fresh_green, smoothstep(0.3, 0.75, here.b + (twist - 0.5) * 0.35))
  color = green.mix(olive, vigor.powi(8) * 0.7 + (1 - here.r) * 0.6) * (1 + swell * 0.28)
  (
    scene.camera.project(at),
    Leaf { color, opacity: (blade_width / drawn_width).sqrt(), along, across },
  )
}
