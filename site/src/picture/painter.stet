// Draws a frame: the floor and its animals from the bottom up, and then the water over them.
import browser
import graphics { Frame }
import shading { black, transparent, vec2 }
import ../life/lagoon { Lagoon }
import ./coral
import ./lens { Lens }
import ./scene { Scene }
import ./school
import ./seabed
import ./water

pub fn paint(canvas: HTMLCanvasElement, lagoon: Lagoon, lens: Lens, time: F32, lag: F32) {
  var frame = Frame.new(canvas)
  (width, height) = (max(frame.width, frame.height), min(frame.width, frame.height))
  camera = lens.camera()
  scene = Scene { camera, pixel: camera.size.x / F32(width), time, lag }

  ground = seabed.survey(edit frame, lagoon.grass)
  below = frame.render_to_texture(width, height, transparent, (edit pass) => {
    pass.camera = camera
    seabed.draw(edit pass, scene, ground)
    coral.draw(edit pass, scene, lagoon.reef)
    school.draw(edit pass, scene, lagoon)
  })

  shark = lagoon.shark.body.earlier(lag)
  frame.render_to_screen(black, (edit pass) => {
    pass.fill(pixel => water.look_through(lens.turn(pixel.uv), scene, below, ground, shark))
  })
}
