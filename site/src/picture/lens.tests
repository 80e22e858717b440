fn lens_for(width: F32, height: F32) -> Lens {
  var lens = Lens()
  lens.resize(vec2(width, height))
  lens
}

expect lens_for(1024, 512).place_under(vec2(0, 0)) == vec2(0, 4)
expect lens_for(1024, 512).place_under(vec2(1, 0.25)) == vec2(64, 12)
expect lens_for(512, 1024).place_under(vec2(0.25, 1)) == vec2(64, 12)

test "zooming keeps the place under the pointer, and never shows past an edge" {
  var lens = lens_for(1024, 512)
  lens.pinch(vec2(0.25, 0.5), vec2(0, 0), 2)
  expect lens.camera() == Camera2d { top_left: vec2(8, 12), size: vec2(32, 16) }

  lens.pinch(vec2(0.75, 0.5), vec2(0.5, -0.25), 1)
  expect lens.camera().top_left == vec2(0, 16)
  lens.pinch(vec2(1, 1), vec2(0, 0), 0.01)
  expect lens.camera() == Camera2d { top_left: vec2(0, 0), size: vec2(64, 32) }
}
