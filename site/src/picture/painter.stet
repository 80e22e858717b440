// Draws a frame: the floor and its animals from the bottom up, and then the water over them.
import browser
import graphics { Frame }
import shading { black, transparent, vec2 }
import ../life/lagoon { Lagoon }
import ./lens { Lens }
import ./scene { Scene }
import ./seabed
import ./water

pub fn paint(canvas: HTMLCanvasElement, lagoon: Lagoon, lens: Lens, time: F32) {
  var frame = Frame.new(canvas)
  (width, height) = (max(frame.width, frame.height), min(frame.width, frame.height))
  camera = lens.camera()
  scene = Scene { camera, pixel: camera.size.x / F32(width), time }

  ground = seabed.survey(edit frame, lagoon.grass)
  below = frame.render_to_texture(width, height, transparent, (edit pass) => {
    pass.camera = camera
    seabed.draw(edit pass, scene, ground)
  })

  frame.render_to_screen(black, (edit pass) => {
    pass.fill(pixel => water.look_through(lens.turn(pixel.uv), scene, below, ground))
  })
}
