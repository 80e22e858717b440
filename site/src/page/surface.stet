// The canvas, and the gestures that it takes: a tap, a drag, a pinch and the wheel.
import browser
import extra/gestures
import ../toy { Input }
import ./hand { Hand, pinch }
import ./player

var hand = Hand()

pub fn click_panel(event: PointerEvent) { @hand.click_panel(event) }

pub fn take_focus() { Window.focus("lagoon") }

pub view Surface() {
  <canvas
    id="lagoon"
    tabindex="-1"
    role="img"
    aria-label="A seagrass meadow from above, where fish mow pale halos round coral heads and a shark's shadow passes between them"
    on.mount={player.attach(element)}
    on.pointerdown={send(@hand.press(event, player.tool))}
    on.pointermove={send(@hand.move(event))}
    on.pointerup={send(@hand.lift(event, player.tool))}
    on.pointercancel={send(@hand.cancel(event))}
    on.contextmenu={event.prevent_default()}
    on.wheel.prevent={player.send(pinch(event, gestures.wheel(event, always_zooms: true)))}
  ></canvas>
}

fn send(inputs: [Input]) {
  for input in inputs { player.send(input) }
}
