// Marks that are drawn over the picture for the viewer, and are no part of the lagoon.
import gpu
import graphics { RenderPass }
import shading { Quad, Rgba, Vec2, srgb }
import ../life/shark { Shark }
import ./scene { Scene, share_along }

// A line with round ends, which is a dot if its ends are the same. `width` is in the scene's dots.
data Mark { start: Vec2, end: Vec2, width: F32, color: Rgba }

const route_color = srgb(0xd8f4ff).with_alpha(0.45)

pub fn draw(edit pass: RenderPass, scene: Scene, shark: Shark) {
  marks = shark.route.map(stop => Mark { start: stop, end: stop, width: 3.4, color: route_color })
  pass.draw_quads(
    gpu.Buffer.of(marks),
    :alpha,
    mark => Quad.square(
      mark.start.mix(mark.end, 0.5),
      (mark.end - mark.start).length() / 2 + mark.width * scene.dot,
    ),
    (pixel, mark) => mark.color_at(pixel.position_2d(), scene),
  )
}

fn Mark.color_at(self, at: Vec2, scene: Scene) -> Rgba {
  from_line = (at - @start.mix(@end, share_along(at, @start, @end))).length()
  @color.rgb().with_alpha(@color.a * scene.coverage(from_line - @width * scene.dot / 2))
}
