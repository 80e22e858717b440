// The canvas, and the gestures that it takes: a tap, a drag, a pinch and the wheel.
import browser
import shading { Vec2, vec2 }
import extra/gestures
import ./player

pub view Surface() {
  var pointers = gestures.Pointers.new()

  // Fingers never lift quite together, so a pinch lasts until the last of them has.
  var is_pinch = false

  fn press(event: PointerEvent) {
    @pointers.press(event)
    @is_pinch = @pointers.count() > 1
  }

  fn move(event: PointerEvent) {
    motion = @pointers.move(event) else return
    if @is_pinch {
      pinch(event, motion)
    } else {
      player.send(:drag(share_of(event, motion.x, motion.y)))
    }
  }

  fn lift(event: PointerEvent) {
    is_tap = @pointers.lift(event)
    player.send(if is_tap { :tap(player.tool, share_of(event, event.x, event.y)) } else { :let_go })
  }

  <canvas
    role="img"
    aria-label="A seagrass meadow from above, where fish mow pale halos round coral heads and a shark's shadow passes between them"
    on.mount={player.attach(element)}
    on.pointerdown={if event.button == 0 { press(event) }}
    on.pointermove={move(event)}
    on.pointerup={lift(event)}
    on.pointercancel={
      @pointers.cancel(event)
      player.send(:let_go)
    }
    on.wheel.prevent={pinch(event, gestures.wheel(event, always_zooms: true))}
  ></canvas>
}

fn pinch(event: PointerEvent, motion: gestures.Motion) {
  (point, shift) = (share_of(event, motion.x, motion.y), share_of(event, motion.dx, motion.dy))
  player.send(:pinch(point, shift, F32(motion.scale)))
}

// Turns pixels into shares of the canvas's width and height.
fn share_of(event: PointerEvent, x: F64, y: F64) -> Vec2 {
  vec2(F32(x / max(event.width, 1)), F32(y / max(event.height, 1)))
}
