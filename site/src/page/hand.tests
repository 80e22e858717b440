fn mouse_at(x: F64, y: F64, button: Int) -> PointerEvent {
  PointerEvent { x, y, width: 640, height: 400, button }
}

// All that a press at the middle of the window asks for, if it's let go this many pixels farther
// right. A test's tab can drag only with the main button, so this goes round it.
fn drag_with(button: Int, tool: Tool, pixels: F64) -> List<Input> {
  var hand = Hand {}
  expect hand.press(mouse_at(320, 200, button), tool).is_empty()
  hand.move(mouse_at(320 + pixels, 200, -1)) + hand.lift(mouse_at(320 + pixels, 200, button), tool)
}

test "the right button pans with any tool, and never taps" (tool: Tool) {
  expect drag_with(2, tool, 160) == [:pinch(vec2(0.75, 0.5), vec2(0.25, 0), 1), :let_go]
  expect drag_with(2, tool, 0) == [:let_go]
  expect drag_with(1, tool, 160) == [:let_go]
  expect drag_with(0, tool, 0) == [:tap(tool, vec2(0.5, 0.5))]
}
