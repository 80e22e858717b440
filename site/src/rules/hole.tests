test "a full hole turns a guest away until another leaves" {
  var hole = Hole.new<Text>(2)
  expect hole.admit("tang") is none
  expect hole.admit("wrasse") is none
  expect hole.admit("parrotfish") == "parrotfish"

  expect hole.release(0) == "tang"
  expect hole.admit("parrotfish") is none
  expect hole.guests == ["wrasse", "parrotfish"]
}
