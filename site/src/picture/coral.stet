// A coral head is a mound that's crowded with colonies, with dark holes between them.
import gpu
import graphics { RenderPass }
import math { tau }
import shading {
  Quad, Rgb, Rgba, Vec2, cos, direction, fract, mix, noise, random, rgb, saturate, sin, smoothstep,
  sqrt, srgb, vec2,
}
import ../life/reef { Head, Reef }
import ../spiral { golden_angle }
import ./scene { Scene }
import ./water

const colonies_per_hole = 5

const mound_color = srgb(0x7a5a48)
const hole_dark = srgb(0x1c1220)

const hues = [
  srgb(0xe8705c), srgb(0xe69a52), srgb(0xd9b862), srgb(0xd96a8a), srgb(0x9a72b8), srgb(0xeba898),
  srgb(0xc4604a),
]

const drab_hues = [srgb(0x9a7f4a), srgb(0x8a5a48), srgb(0x7d8a50)]

type Form = mound | brain | plate | fingers | polyps | mouth

// One round part of a head. `seed` makes its pattern its own.
data Lump { form: Form, at: Vec2, radius: F32, color: Rgb, seed: F32 }

pub fn draw(edit pass: RenderPass, scene: Scene, reef: Reef) {
  var lumps = List<Lump>()
  for head in reef.heads { add_lumps(edit lumps, head) }
  pass.draw_quads(
    gpu.Buffer.of(lumps),
    :premultiplied,
    lump => Quad.square(lump.at, lump.radius * 1.7),
    (pixel, lump) => lump.color_at(pixel.position_2d(), scene),
  )
}

// The outer colonies come first, so that those nearer the top of the mound overlap them.
fn add_lumps(edit lumps: List<Lump>, head: Head) {
  radius = 0.5 * sqrt(head.spread) + 0.1
  lumps.push(Lump {
    form: :mound,
    at: head.at,
    radius,
    color: mound_color,
    seed: F32(head.id % 97),
  })

  for k in reverse 0..head.holes.size * colonies_per_hole {
    growth = saturate((head.spread * colonies_per_hole - F32(k)) / 3 + 0.6)
    if growth > 0 { lumps.push(colony(head, k, growth)) }
  }

  for slot, hole in head.holes {
    opening = mouth_radius(hole.capacity) * saturate(head.spread - F32(slot) + 0.1)
    lumps.push(Lump {
      form: :mouth,
      at: head.mouth(slot),
      radius: opening,
      color: hole_dark,
      seed: F32(slot),
    })
  }
}

fn mouth_radius(capacity: Int) -> F32 { 0.08 * sqrt(F32(capacity)) }

// Each head favors three bright hues among the drab ones, which gives it a character of its own.
fn colony(head: Head, k: Int, growth: F32) -> Lump {
  seed = head.id * 512 + k * 8
  forms: [Form; 4] = [:brain, :plate, :fingers, :polyps]
  pick = (random(seed) * 3.8).to_int_clamped(0, 3)
  hue = if pick < 3 {
    hues[(head.id * 3 + pick) % hues.size]
  } else {
    drab_hues[k % drab_hues.size]
  }

  outward = direction(F32(k) * golden_angle + random(head.id) * tau)
  Lump {
    form: forms[(random(seed + 1) * 4).to_int_clamped(0, 3)],
    at: head.at + outward * (0.225 * sqrt(F32(k) + 0.3) + random(seed + 2).powi(3) * 0.55),
    radius: (0.24 + random(seed + 3).powi(2) * 0.34) * growth,
    color: water.undimmed(hue) * (0.8 + random(seed + 4) * 0.4),
    seed: random(seed + 5) * 50,
  }
}

// A lump is lit as a dome, and casts a soft shadow on whatever is under it.
fn Lump.color_at(self, at: Vec2, scene: Scene) -> Rgba {
  offset = (at - @at) / max(@radius, 0.001)
  edge = offset.length() / @outline(offset, scene.time)
  coverage = scene.coverage((edge - 1) * @radius)
  if @form == :mouth {
    lip = smoothstep(1.5, 0.9, edge) * 0.6
    return (@color * coverage).with_alpha(max(coverage, lip))
  }

  shadow = smoothstep(1.35, 0.7, (offset - scene.shadow * 0.45).length()) * 0.55
  dome = 0.95 - offset.dot(scene.shadow) * 0.45 - edge.powi(4) * 0.25
  detail = smoothstep(0.22, 0.1, scene.pixel / @radius)
  color = @color * (dome * mix(0.92, @pattern(offset, edge, scene.time), 0.4 + detail * 0.6))

  // The brightest parts of the living coral fluoresce at night.
  glow = color * (color * rgb(1.6, 2.6, 1) + rgb(2.6, 1.2, 0.3)) * scene.gloom
  ((color + glow) * coverage).with_alpha(max(coverage, shadow))
}

// How far the lump reaches in this direction, as a share of its radius.
fn Lump.outline(self, offset: Vec2, time: F32) -> F32 {
  angle = offset.y.atan2(offset.x + 0.0001)
  lobes = noise(offset.normalize_or_zero() * 1.4 + @seed)
  match @form {
    :mound | :mouth | :plate => 0.84 + lobes * 0.3
    :brain => 0.92 + lobes * 0.1
    :fingers => 0.72 + lobes * 0.2 + knobs(offset * 2.6 + @seed) * 0.3
    :polyps => 0.9 + cos(angle * 15 + sin(time * 1.3 + @seed + angle * 2) * 2) * 0.14
  }
}

// How bright its surface is here, where 1 is its own color.
fn Lump.pattern(self, offset: Vec2, edge: F32, time: F32) -> F32 {
  angle = offset.y.atan2(offset.x + 0.0001)
  match @form {
    :mound | :mouth => 0.5 + noise(offset * 7 + @seed)
    :brain => 0.88 + sin(noise(offset * 2.1 + @seed) * 26) * 0.3
    :plate => 0.72
      + sin(edge * 17) * 0.09
      + cos(angle * 21) * edge * 0.08
      + smoothstep(0.72, 0.95, edge) * 0.85
    :fingers => 0.4 + knobs(offset * 2.6 + @seed).powi(2) * 1.4
    :polyps => 0.45
      + edge * 0.75
      + cos(angle * 15 + sin(time * 1.3 + @seed + angle * 2) * 2 * edge) * edge * 0.4
  }
}

// Round bumps in staggered rows, from 1 at the tip of each to 0 between them.
fn knobs(at: Vec2) -> F32 {
  staggered = vec2(at.x + at.y.floor() * 0.5, at.y)
  saturate(1.1 - (staggered.map(fract) - 0.5).length() * 1.5)
}
