import random
import shading { vec2 }
import ./chart
import ./life/floor
import ./life/helpers { at_peace }
import ./life/reef { Refusal }

test "taps plant a head, grow it twice, and lift it" {
  var toy = Toy(Lagoon(1))
  point = vec2(0.25, 0.5)
  toy.apply(:tap(:plant, point))
  expect toy.lagoon.reef.heads.map(head => (head.at, head.holes.size)) == [(vec2(16, 20), 4)]

  toy.apply(:tap(:plant, point))
  toy.apply(:tap(:plant, point))
  expect toy.apply(:tap(:plant, point)) fails Refusal.fully_grown
  toy.apply(:tap(:lift, vec2(0.35, 0.5)))
  expect toy.lagoon.reef.heads.map(head => head.holes.size) == [9]

  toy.apply(:tap(:lift, point))
  expect toy.lagoon.reef.heads.is_empty()
}

test "the lagoon takes only so many heads" {
  var toy = Toy(Lagoon(1))
  for k in 0..32 {
    toy.apply(:tap(:plant, vec2(F32(k % 8 + 1), F32(k / 8 + 1)) / 9))
  }

  expect toy.apply(:tap(:plant, vec2(0.5, 0.9))) fails Refusal.too_many
}

test "the lagoon ticks 30 times a second at any frame rate, times its pace" {
  frame_rate = each(10, 60, 144)
  (pace, ticks) = each((Pace.paused, 0), (Pace.live_action, 30), (Pace.time_lapse, 180))
  var toy = Toy(Lagoon(1))
  toy.advance(0.001, :live_action)
  for _ in 0..frame_rate { toy.advance(1 / F32(frame_rate), pace) }
  expect toy.lagoon.ticks == 1 + ticks
}

// The strain that the chart shows at a place.
fn Toy.strain_at(self, x: Int, y: Int) -> F32? {
  @chart?.strains[y * 3 / 2 * chart.columns + x * 3 / 2]
}

test "the chart is of the watched fish's fears, from the first frame on" {
  var toy = Toy(Lagoon(1))
  toy.lagoon.shark.send_away()
  toy.lagoon.plant(vec2(16, 8), :small)
  toy.lagoon.plant(vec2(16, 32), :small)
  for _ in 0..90 { toy.lagoon.tick() }

  // A fish knows only of its own head, since the other is out of sight.
  for (own, other) in [(8, 32), (32, 8)] {
    toy.tap(:watch, vec2(16, F32(own)))
    for _ in 0..30 {
      toy.survey(false)
      expect toy.strain_at(16, own) is some(near)
        and toy.strain_at(16, other) is some(far)
        and near < 1 < far
    }
  }

  toy.apply(:stop_watching)
  toy.survey(false)
  expect toy.chart is none
}

test "a tap where the shark is plants nothing while it's out at sea" {
  var toy = Toy(at_peace())
  expect toy.apply(:tap_shark(:plant)) fails SharkOutOfSight {}
  expect toy.lagoon.reef.heads.is_empty()
}

test "in any window, a tap where the shark is plants there just if that place is in view" (
  window: (u8, u8),
  zoom: (u8, u8, u8),
  shark: (u8, u8),
) {
  var toy = Toy(Lagoon(1)), rng = random.new(1)
  toy.lens.resize(vec2(F32(window.0), F32(window.1)) * 8 + 300)
  toy.apply(:pinch(vec2(F32(zoom.0), F32(zoom.1)) / 255, Vec2.zero(), F32(zoom.2) / 100))
  toy.lagoon.shark.lead(vec2(F32(shark.0), F32(shark.1)) / 255 * floor.size)
  for _ in 0..200 { toy.lagoon.shark.tick(toy.lagoon.reef, edit rng) }

  at = toy.lagoon.shark.body.at
  (first, last) = (toy.lens.place_under(vec2(0, 0)), toy.lens.place_under(vec2(1, 1)))
  if first.x <= at.x <= last.x and first.y <= at.y <= last.y {
    toy.apply(:tap_shark(:plant))
    expect toy.lagoon.reef.heads is [head] and (head.at - at).length() < 1.5
  } else {
    expect toy.apply(:tap_shark(:plant)) fails SharkOutOfSight {}
    expect toy.lagoon.reef.heads.is_empty()
  }
}

fn point_of(x: F32, y: F32) -> Vec2 { vec2(x, y) / floor.size }

fn Toy.boulder_count(self) -> Size { @lagoon.cover.rocks.boulders.size }

test "a tap lifts a lone boulder, or all that one drag laid, though they touch" {
  var toy = Toy(Lagoon(1))
  toy.apply(:tap(:rock, point_of(29.5, 20)))
  for input in [Input.start_ridge(point_of(28, 14)), :extend_ridge(point_of(28, 26)), :end_ridge] {
    toy.apply(input)
  }

  toy.apply(:tap(:rock, point_of(28, 27)))
  expect toy.boulder_count() == 15 and toy.lagoon.shark == Lagoon(1).shark
  for (x, y, left) in [(F32(26), F32(20), 15), (28, 16, 2), (29.5, 21.5, 1), (28, 27, 0)] {
    toy.apply(:tap(:lift, point_of(x, y)))
    expect toy.boulder_count() == left
  }
}

test "between a head and a boulder, a tap lifts the one that it's on" {
  (x, heads, boulders) = each((F32(29.7), 0, 1), (F32(30.2), 1, 0))
  var toy = Toy(Lagoon(1))
  toy.lagoon.plant(vec2(28, 20), :large)
  toy.apply(:tap(:rock, point_of(31, 20)))
  toy.apply(:tap(:lift, point_of(x, 20)))
  expect (toy.lagoon.reef.heads.size, toy.boulder_count()) == (heads, boulders)
}

test "the lagoon takes only so many boulders" {
  var toy = Toy(Lagoon(1))
  for k in 0..200 {
    toy.apply(:tap(:rock, point_of(F32(k % 20 * 3), F32(k / 20 * 3))))
  }

  expect toy.apply(:tap(:rock, point_of(30, 35))) fails Refusal.too_much_rock
  expect toy.boulder_count() == 200
}

test "the keys draw a ridge from the shark to the edge of the view, and leave its orders alone" {
  var toy = Toy(Lagoon(1))
  toy.apply(:toggle_route(:rock))
  for _ in 0..30 { toy.apply(:steer(vec2(0, -1))) }
  expect toy.boulder_count() == 20 and toy.lagoon.shark == Lagoon(1).shark

  // Once it has ended, the arrows steer the shark again.
  toy.apply(each(Input.toggle_route(:rock), :end_ridge, :arrange(:lattice)))
  toy.apply(:steer(vec2(1, 0)))
  expect toy.lagoon.shark.orders == :patrol
}

test "the keys start no ridge out of sight, or before the shark's route has been ended" {
  var toy = Toy(at_peace())
  expect toy.apply(:toggle_route(:rock)) fails SharkOutOfSight {}
  toy.apply(:toggle_route(:plant))
  toy.apply(:toggle_route(:rock))
  expect toy.boulder_count() == 0 and toy.lagoon.shark.orders == :patrol
}

test "a drag that leaves the window lays no rock out of sight" {
  var toy = Toy(Lagoon(1))
  toy.apply(:pinch(vec2(0.5, 0.5), Vec2.zero(), 2))
  toy.apply(:start_ridge(vec2(0.5, 0.5)))
  toy.apply(:extend_ridge(vec2(0.5, 3)))
  expect toy.boulder_count() == 11
}
