// Marks that are drawn over the picture for the viewer, and are no part of the lagoon.
import gpu
import graphics { RenderPass }
import shading { Quad, Rgba, Vec2, srgb }
import ../gesture { Outline }
import ../life/fish { Fish }
import ../life/floor
import ../life/shark { Shark }
import ../rules/rock { Rocks }
import ./scene { Scene, share_along }

// A stroke that keeps `radius` meters from a line. So it's the line itself if that's 0, and a ring
// or a dot if the line's ends are the same. `width` is in the scene's dots.
data Mark { start: Vec2, end: Vec2, radius: F32 = 0, width: F32, color: Rgba }

const route_color = srgb(0xd8f4ff).with_alpha(0.5)
const watched_color = srgb(0x0a2a66).opaque()
const watched_rim = srgb(0xffffff).opaque()
const outline_color = srgb(0xffffff).opaque()
const outline_rim = srgb(0x0a2a66).opaque()
const free_color = srgb(0xffffff).with_alpha(0.9)
const full_color = srgb(0xff2a2a).opaque()

pub fn draw(
  edit pass: RenderPass,
  scene: Scene,
  shark: Shark,
  watched: Fish?,
  rocks: Rocks,
  outline: Outline?,
) {
  var marks = shark.route.map(stop => ring(stop, 0, 3.4, route_color))
  if watched is some(subject) { marks += thoughts_of(subject, rocks, scene) }
  if outline is some(site) {
    marks += [
      ring(site.at, site.radius, 5.4, outline_rim),
      ring(site.at, site.radius, 3, outline_color),
    ]
  }

  pass.draw_quads(
    gpu.Buffer.of(marks),
    :alpha,
    mark => mark.quad(scene),
    (pixel, mark) => mark.color_at(pixel.position_2d(), scene),
  )
}

fn ring(at: Vec2, radius: F32, width: F32, color: Rgba) -> Mark {
  Mark { start: at, end: at, radius, width, color }
}

// Each hole that the fish knows of is ringed by what it believes, and a line shows its sprint home.
fn thoughts_of(subject: Fish, rocks: Rocks, scene: Scene) -> List<Mark> {
  var marks = subject.mind.beliefs.map(belief => {
    ring(
      floor.from_spot(belief.at),
      0.24,
      1.6,
      if belief.has_room { free_color } else { full_color },
    )
  })

  at = subject.body.earlier(scene.lag).at
  if subject.refuge(rocks) is some(refuge) and subject.errand is not :hiding {
    end = floor.from_spot(refuge.at)
    start = at + (end - at).normalize_or_zero() * min((end - at).length(), 0.6)
    marks.push(Mark { start, end, width: 1.8, color: watched_color })
  }

  marks + [ring(at, 0.6, 4.4, watched_rim), ring(at, 0.6, 2.2, watched_color)]
}

fn Mark.quad(self, scene: Scene) -> Quad {
  reach = (@end - @start).length() / 2 + @radius + @width * scene.dot
  Quad.square(@start.mix(@end, 0.5), reach)
}

fn Mark.color_at(self, at: Vec2, scene: Scene) -> Rgba {
  from_line = (at - @start.mix(@end, share_along(at, @start, @end))).length()
  @color.rgb()
    .with_alpha(@color.a * scene.coverage((from_line - @radius).abs() - @width * scene.dot / 2))
}
