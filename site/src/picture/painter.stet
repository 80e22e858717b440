// Draws a frame: the floor and its animals from the bottom up, and then the water over them.
import browser
import graphics { Frame }
import shading { black, rgb, transparent, white }
import ../life/day
import ../toy { Toy }
import ./blades
import ./contours
import ./coral
import ./ground
import ./marks
import ./scene { Scene }
import ./school
import ./seabed
import ./stone
import ./water

const low_sun = rgb(2.1, 0.98, 0.68)
const moon = rgb(0.15, 0.27, 0.62)

pub fn paint(canvas: HTMLCanvasElement, toy: Toy) {
  var frame = Frame.new(canvas)
  (width, height) = (max(frame.width, frame.height), min(frame.width, frame.height))
  scene = scene_of(toy, width)
  survey = ground.survey_of(edit frame, toy.lagoon.grass)
  outcrops = stone.survey_of(edit frame, toy.lagoon.cover.rocks)
  below = frame.render_to_texture(width, height, transparent, (edit pass) => {
    pass.camera = scene.camera
    seabed.draw(edit pass, scene, survey)
    blades.draw(edit pass, scene, survey)
    coral.draw(edit pass, scene, toy.lagoon.reef)
    school.draw(edit pass, scene, toy.lagoon)
    if outcrops is some(shape) { stone.draw(edit pass, scene, shape) }
  })

  overlay = frame.render_to_texture(width, height, transparent, (edit pass) => {
    pass.camera = scene.camera
    if toy.chart is some(chart) { contours.draw(edit pass, scene, chart, toy.shows_map) }
    marks.draw(
      edit pass,
      scene,
      toy.lagoon.shark,
      toy.watched(),
      toy.lagoon.cover.rocks,
      toy.outline(),
    )
  })

  lens = toy.lens
  frame.render_to_screen(black, (edit pass) => pass.fill(pixel => {
    uv = lens.turn(pixel.uv)
    ink = overlay.sample(uv)
    water.look_through(uv, scene, below, survey) * (1 - ink.a) + ink.rgb()
  }))
}

fn scene_of(toy: Toy, width: Int) -> Scene {
  camera = toy.lens.camera()
  pixel = camera.size.x / F32(width)
  gloom = toy.lagoon.cover.gloom
  Scene {
    camera,
    pixel,
    dot: max(pixel, camera.size.x / 1400),
    time: F32(toy.time),
    lag: toy.lag,
    gloom,
    sunlight: white.mix(low_sun, day.gold_at(toy.lagoon.ticks)).mix(moon, gloom),
    shark: toy.lagoon.shark.body.earlier(toy.lag),
    splash: toy.splash,
  }
}
