// The page: it moves the lagoon on as time passes, and draws it on each frame.
import browser
import gpu
import graphics
import shading { vec2 }
import ./life/lagoon { Lagoon }
import ./picture/lens { Lens }
import ./picture/painter

var screen: HTMLCanvasElement? = none
var has_gpu: Bool? = none

// A browser may take its GPU away, as after a long sleep, and then have none for a while.
task find_gpu {
  loop {
    @has_gpu = await gpu.start()
    if @has_gpu == true {
      await gpu.lost()
      @has_gpu = none
    }

    await sleep(2s)
  }
}

task play {
  run while @has_gpu == true and @screen is some(canvas)

  var lagoon = Lagoon.settled(1), lens = Lens()
  loop {
    now = await Window.next_frame()
    graphics.resize_to_display(canvas)
    lens.resize(vec2(F32(canvas.width), F32(canvas.height)))
    lagoon.tick()
    painter.paint(canvas, lagoon, lens, F32(now / 1000), 0)
  }
}

view Page() {
  <main>
    <canvas
      role="img"
      aria-label="A seagrass meadow from above"
      on.mount={@screen = element}
    ></canvas>
    if @has_gpu == false { <p>"This page needs WebGPU."</p> }
  </main>
}
