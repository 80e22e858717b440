fn lens_for(width: F32, height: F32) -> Lens {
  var lens = Lens()
  lens.resize(vec2(width, height))
  lens
}

expect lens_for(1024, 512).place_under(vec2(0, 0)) == vec2(0, 4)
expect lens_for(1024, 512).place_under(vec2(1, 0.25)) == vec2(64, 12)
expect lens_for(512, 1024).place_under(vec2(0.25, 1)) == vec2(64, 12)
