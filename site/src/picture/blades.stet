// The seagrass, blade by blade. A blade has no state: its number says where it's rooted, and the
// meadow says how tall it is.
import graphics { RenderPass, Texture }
import math { tau }
import shading { Rgb, Rgba, Vec4, direction, random, sin, smoothstep, srgb, vec2 }
import ../life/floor
import ./ground { Ground, ground_at }
import ./scene { Scene }

const blade_count = 100_000
const blade_width: F32 = 0.13

const deep_green = srgb(0x1e633e)
const fresh_green = srgb(0x57923f)
const olive = srgb(0x8c9a42)

// The blades are one long list of triangles, which some GPUs draw far faster than instances.
pub fn draw(edit pass: RenderPass, scene: Scene, survey: Texture) {
  pass.draw(
    :triangles,
    blade_count * 3,
    1,
    :alpha,
    (corner, _) => corner_of(corner / 3, corner % 3, scene, survey),
    (_, leaf, _) => leaf.color_at(),
  )
}

// A point of a blade's triangle. `along` runs from 0 at the root to 1 at the far corner, and
// `across` from -1 to 1 over the base.
data Leaf { color: Rgb, opacity: F32, along: F32, across: F32, curl: F32 }

// A curling ribbon is cut out of the triangle. It has a round tip, and is darker toward its root.
fn Leaf.color_at(self) -> Rgba {
  spine = @curl * (0.38 - (@along - 0.25).powi(2) * 5)
  outline = vec2((@across - spine) * 3.1, (@along / 0.3 - 1).powi(4)).length()
  (@color * (0.45 + @along * 1.25)).with_alpha(@opacity * smoothstep(1, 0.45, outline))
}

fn corner_of(blade: Size, corner: Size, scene: Scene, survey: Texture) -> (Vec4, Leaf)? {
  root = vec2(random(blade *% 4), random(blade *% 4 +% 1)) * (floor.size + 1) - 0.5
  (vigor, twist) = (random(blade *% 4 +% 2), random(blade *% 4 +% 3))
  here = ground_at(survey, root)

  // A weak blade shows only once the grass is tall, so stubble is sparse as well as short.
  height = here.grass * smoothstep(0, 0.15, here.grass - 0.55 * (1 - vigor))
  if height < 0.02 { return none }

  swell = scene.swell(root)
  current = direction(here.shoal * 5 - 2.1) * 0.5 + vec2(0.5, 0.28) * (swell + 0.5)
  lean = current + direction(twist * tau + scene.time * 0.2) * 0.42
  span = lean * (height * (0.75 + vigor * 0.75))

  // A blade that's thinner than a pixel would flicker, so it's drawn wider and fainter.
  (along, across) = (F32(corner % 2), F32(corner) - 1)
  drawn_width = max(blade_width, scene.pixel * 2.6)
  at = root + span * along + span.normalize_or_zero().perpendicular() * (across * drawn_width)
  leaf = Leaf {
    color: green_of(here, vigor, twist) * (1 + swell * 0.28),
    opacity: (blade_width / drawn_width).sqrt(),
    along,
    across,
    curl: sin(twist * 40 + scene.time * 1.3 + swell) * height,
  }

  (scene.camera.project(at), leaf)
}

// Grass is brighter on the shoals, and yellower where it's young or very old.
fn green_of(here: Ground, vigor: F32, twist: F32) -> Rgb {
  green = deep_green.mix(fresh_green, smoothstep(0.3, 0.75, here.shoal + (twist - 0.5) * 0.35))
  green.mix(olive, vigor.powi(8) * 0.7 + (1 - here.grass) * 0.6)
}
