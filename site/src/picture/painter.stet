// Draws a frame: the floor and its animals from the bottom up, and then the water over them.
import browser
import graphics { Frame }
import shading { black, transparent }
import ../toy { Toy }
import ./contours
import ./coral
import ./marks
import ./scene { Scene }
import ./school
import ./seabed
import ./water

pub fn paint(canvas: HTMLCanvasElement, toy: Toy) {
  var frame = Frame.new(canvas)
  (width, height) = (max(frame.width, frame.height), min(frame.width, frame.height))
  scene = scene_of(toy, width)
  ground = seabed.survey(edit frame, toy.lagoon.grass)
  below = frame.render_to_texture(width, height, transparent, (edit pass) => {
    pass.camera = scene.camera
    seabed.draw(edit pass, scene, ground)
    coral.draw(edit pass, scene, toy.lagoon.reef)
    school.draw(edit pass, scene, toy.lagoon)
  })

  overlay = frame.render_to_texture(width, height, transparent, (edit pass) => {
    pass.camera = scene.camera
    if toy.chart is some(chart) { contours.draw(edit pass, scene, chart, toy.shows_map) }
    marks.draw(edit pass, scene, toy.lagoon.shark, toy.watched())
  })

  lens = toy.lens
  frame.render_to_screen(black, (edit pass) => pass.fill(pixel => {
    uv = lens.turn(pixel.uv)
    ink = overlay.sample(uv)
    water.look_through(uv, scene, below, ground) * (1 - ink.a) + ink.rgb()
  }))
}

fn scene_of(toy: Toy, width: Int) -> Scene {
  camera = toy.lens.camera()
  pixel = camera.size.x / F32(width)
  Scene {
    camera,
    pixel,
    dot: max(pixel, camera.size.x / 1400),
    time: F32(toy.time),
    lag: toy.lag,
    shark: toy.lagoon.shark.body.earlier(toy.lag),
    splash: toy.splash,
  }
}
