import shading { vec2 }
import ../rules/helpers { rocks_at, spot }

test "the way out of a lone boulder is straight out from its middle" {
  (way, depth) = (direction(F32(each(0..7))), each(F32(0.05), 0.5, 0.95))
  from = vec2(10, 10) + way * (1 - depth)
  to = way_out(from, Rocks(), rocks_at([spot(1000, 1000)]))
  expect (to - vec2(10, 10)).length() > 0.98 and (to - from).length() < depth + 0.06
}

test "the way out of a boulder at the edge stays in the lagoon" {
  expect way_out(vec2(0.1, 10), Rocks(), rocks_at([spot(80, 1000)])).x >= 0
}

test "the way out doesn't lead through a thin wall, though that would be nearer" {
  wall = [spot(1000, 901), spot(1000, 1099)]
  to = way_out(vec2(10.2, 10), rocks_at(wall), rocks_at(wall + [spot(1100, 1000)]))
  expect to.x > 11
}

test "there's a way out of a pen that the new boulder has filled" {
  pen = List.filled_by(10, k => floor.to_spot(vec2(10, 10) + direction(F32(k) * tau / 10) * 1.5))
  to = way_out(vec2(10, 10), rocks_at(pen), rocks_at(pen + [spot(1000, 1000)]))
  expect 2.2 < (to - vec2(10, 10)).length() < 2.4
}
