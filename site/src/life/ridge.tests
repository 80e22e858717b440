import shading { direction, vec2 }
import ./floor
import ./helpers { wall_at }

fn places_in(lagoon: Lagoon) -> List<Vec2> {
  lagoon.cover.rocks.boulders.map(boulder => floor.from_spot(boulder.at))
}

test "a ridge of 12 m has 13 boulders, however many moves it's drawn in" {
  moves = each(1, 2, 7, 12, 500)
  var lagoon = Lagoon(1), ridge = Ridge(0, vec2(28, 14))
  for k in 1..=moves {
    ridge.extend(vec2(28, 14 + F32(k * 12) / F32(moves)), edit lagoon)
  }

  expect places_in(lagoon).sorted_by(at => at.y) == wall_at(28)
}

test "on any path, each boulder is on the path, and a meter from another" (moves: [(u8, u8); 8]) {
  var lagoon = Lagoon(1), ridge = Ridge(0, vec2(32, 20)), path = List<Vec2>()
  for (angle, length) in moves {
    (from, to) = (ridge.tip, ridge.tip + direction(F32(angle)) * F32(length % 50) / 20)
    ridge.extend(to, edit lagoon)
    path += List.filled_by(101, k => from.mix(to, F32(k) / 100))
  }

  places = places_in(lagoon)
  expect path.all(point => places.any(at => (at - point).length() < 1.02))
  for at in places {
    expect path.any(point => (at - point).length() < 0.15)
    expect places.size == 1 or places.any(other => ((at - other).length() - 1).abs() < 0.02)
  }
}

test "a ridge leaves out the boulders that don't fit, and gives each reason once" {
  var lagoon = Lagoon(1), ridge = Ridge(0, vec2(2, 20)), reasons = List<Refusal>()
  for x in [F32(20), 40] { lagoon.plant(vec2(x, 20), :small) }
  for x in 2..=62 {
    ridge.extend(vec2(F32(x), 20), edit lagoon) catch why { reasons.push(why) }
  }

  expect places_in(lagoon).size == 51 and reasons == [:boulder_near_head]

  for k in 0..9 {
    ridge.extend(vec2(F32(62 - k % 2 * 60), 5), edit lagoon) catch why { reasons.push(why) }
  }

  expect places_in(lagoon).size == 200 and reasons == [:boulder_near_head, :too_many_boulders]
}
