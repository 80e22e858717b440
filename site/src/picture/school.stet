// The fish, as they look from above.
import gpu
import graphics { RenderPass }
import shading { Quad, Rgb, Rgba, Vec2, direction, random, saturate, sin, smoothstep, srgb, vec2 }
import ../life/body { Body }
import ../life/fish { Fish, Species }
import ../life/lagoon { Lagoon }
import ./scene { Scene, shade, sparkle }
import ./water

// `girth` is the body's half width as a share of its half length, and `stripes` is their darkness.
data Livery { back: Rgb, fins: Rgb, length: F32, girth: F32, stripes: F32 = 0 }

table livery_of(species: Species) -> Livery {
  :blue_tang   => Livery { back: srgb(0x1f45d6), fins: srgb(0xffd426), length: 0.82, girth: 0.25 }
  :yellow_tang => Livery { back: srgb(0xf5b000), fins: srgb(0xff8a14), length: 0.74, girth: 0.26 }
  :parrotfish  => Livery { back: srgb(0xd63a5e), fins: srgb(0x1fb5c9), length: 1, girth: 0.23 }
  :convict     => Livery { back: srgb(0xf5d98a), fins: srgb(0x2a2a38), length: 0.76, girth: 0.25, stripes: 0.97 }
}

const liveries = Species.all.map(species => {
  livery = livery_of(species)
  Livery { ..livery, back: water.undimmed(livery.back), fins: water.undimmed(livery.fins) }
})

// All that a shader needs of one fish. `reach` is half of its length.
data Figure { body: Body, reach: F32, tucked: F32, livery: Livery }

fn figure_of(swimmer: Fish, scene: Scene) -> Figure {
  livery = liveries[Int(swimmer.species)]
  build = 0.85 + random(swimmer.id) * 0.3
  growth = 0.1 + swimmer.presence().sqrt() * 0.9
  Figure {
    body: swimmer.body.earlier(scene.lag),
    reach: livery.length / 2 * build * growth * (1 - swimmer.tucked * 0.56),
    tucked: swimmer.tucked,
    livery,
  }
}

pub fn draw(edit pass: RenderPass, scene: Scene, lagoon: Lagoon) {
  var crowd = List<Figure>()
  lagoon.each_fish(one => crowd.push(figure_of(one, scene)))
  figures = gpu.Buffer.of(crowd)
  pass.draw_quads(
    figures,
    :alpha,
    figure => figure.quad(scene.shadow * 0.32),
    (pixel, figure) => figure.shadow_at(pixel.uv, scene),
  )
  pass.draw_quads(
    figures,
    :alpha,
    figure => figure.quad(Vec2.zero()),
    (pixel, figure) => figure.color_at(pixel.uv, scene),
  )
}

// The quad leaves a margin round the fish, for its tail to swing in.
const margin = vec2(1.25, 0.85)

fn Figure.quad(self, shift: Vec2) -> Quad {
  forward = direction(@body.heading) * @reach
  Quad {
    center: @body.at + shift,
    across: forward * margin.x,
    down: forward.perpendicular() * margin.y,
  }
}

// Straightens out the fish, so that x runs from -1 at its tail to 1 at its nose, and y is the
// distance from its spine.
fn Figure.unbend(self, uv: Vec2) -> Vec2 {
  at = (uv * 2 - 1) * margin
  aft = max(0.55 - at.x, 0)
  wave = sin(@body.stroke + at.x * 2.4) * (0.05 + saturate(@body.speed / 3) * 0.07)
  vec2(at.x, (at.y - aft * aft * (wave + @body.turning * 0.016)).abs())
}

// These are roughly the distances to the outlines of its parts, and are negative inside them.
fn Figure.trunk(self, at: Vec2) -> F32 {
  taper = 0.3 + smoothstep(-0.9, 0.35, at.x) * 0.7
  (vec2((at.x - 0.14) / 0.86, at.y / (@livery.girth * taper)).length() - 1) * @livery.girth * taper
}

fn Figure.fins(self, at: Vec2) -> F32 {
  tail = max(at.y + (at.x + 0.5) * 0.55, -0.88 - at.y * 0.6 - at.x)
  flap = direction(-2.2 + sin(@body.stroke * 0.7) * 0.3)
  pectoral = ((at - vec2(0.42, @livery.girth * 0.8)).rotate(flap) - vec2(0.17, 0)) / vec2(0.2, 0.09)
  min(tail, (pectoral.length() - 1) * 0.09)
}

fn Figure.shadow_at(self, uv: Vec2, scene: Scene) -> Rgba {
  at = @unbend(uv)
  blur = max(0.14, scene.pixel / @reach)
  shade.with_alpha(smoothstep(blur, -blur, min(@trunk(at), @fins(at))) * 0.4 * (1 - @tucked))
}

fn Figure.color_at(self, uv: Vec2, scene: Scene) -> Rgba {
  at = @unbend(uv)
  (trunk, fins) = (scene.coverage(@trunk(at) * @reach), scene.coverage(@fins(at) * @reach))
  roundness = 1.15 - (at.y / @livery.girth).powi(2) * 0.5
  stripe = smoothstep(-0.3, 0.2, sin(at.x * 15)) * @livery.stripes
  eye = smoothstep(0.07, 0.04, (at - vec2(0.7, @livery.girth * 0.58)).length())
  back = @livery.back * (max(roundness, 0.5) * (1 - stripe) * (1 - eye * 0.95))

  // At night a fish stirs up a glow, which is brightest when it sprints.
  glow = sparkle * (scene.gloom * (0.1 + @body.speed * 0.25) * smoothstep(0.6, -0.8, at.x) * 3)
  color = @livery.fins.mix(back, saturate(trunk * 1.6)) * (1 + scene.gloom) + glow

  // Only the head of a hidden fish shows.
  in_hole = smoothstep(0.35, -0.05, at.x) * @tucked
  color.with_alpha(max(trunk, fins * 0.9) * (1 - in_hole))
}
