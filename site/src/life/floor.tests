// A claim about a place goes through `to_spot` too, so it would share any mistake there.
test "a place in meters and its spot in centimeters agree" (x: i16, y: i16) {
  at = vec2(F32(x), F32(y)) / 100
  expect (to_spot(at).x - x).abs() <= 1 and (to_spot(at).y - y).abs() <= 1
  expect (from_spot(Spot { x, y }) - at).length() < 0.001
}
