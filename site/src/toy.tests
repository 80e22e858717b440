import random
import shading { vec2 }
import ./chart
import ./life/floor
import ./life/helpers { at_peace }
import ./life/reef { Refusal }

test "taps plant a head, grow it twice, and lift it" {
  var toy = Toy(Lagoon(1))
  point = vec2(0.25, 0.5)
  toy.apply(:tap(:plant, point))
  expect toy.lagoon.reef.heads.map(head => (head.at, head.holes.size)) == [(vec2(16, 20), 4)]

  toy.apply(:tap(:plant, point))
  toy.apply(:tap(:plant, point))
  expect toy.apply(:tap(:plant, point)) fails Refusal.fully_grown
  toy.apply(:tap(:lift, vec2(0.35, 0.5)))
  expect toy.lagoon.reef.heads.map(head => head.holes.size) == [9]

  toy.apply(:tap(:lift, point))
  expect toy.lagoon.reef.heads.is_empty()
}

test "the lagoon takes only so many heads" {
  var toy = Toy(Lagoon(1))
  for k in 0..32 {
    toy.apply(:tap(:plant, vec2(F32(k % 8 + 1), F32(k / 8 + 1)) / 9))
  }

  expect toy.apply(:tap(:plant, vec2(0.5, 0.9))) fails Refusal.too_many
}

test "the lagoon ticks 30 times a second at any frame rate, times its pace" {
  frame_rate = each(10, 60, 144)
  (pace, ticks) = each((Pace.paused, 0), (Pace.live_action, 30), (Pace.time_lapse, 180))
  var toy = Toy(Lagoon(1))
  toy.advance(0.001, :live_action)
  for _ in 0..frame_rate { toy.advance(1 / F32(frame_rate), pace) }
  expect toy.lagoon.ticks == 1 + ticks
}

// The strain that the chart shows at a place.
fn Toy.strain_at(self, x: Int, y: Int) -> F32? {
  @chart?.strains[y * 3 / 2 * chart.columns + x * 3 / 2]
}

test "the chart is of the watched fish's fears, from the first frame on" {
  var toy = Toy(Lagoon(1))
  toy.lagoon.shark.send_away()
  toy.lagoon.plant(vec2(16, 8), :small)
  toy.lagoon.plant(vec2(16, 32), :small)
  for _ in 0..90 { toy.lagoon.tick() }

  // A fish knows only of its own head, since the other is out of sight.
  for (own, other) in [(8, 32), (32, 8)] {
    toy.tap(:watch, vec2(16, F32(own)))
    for _ in 0..30 {
      toy.survey(false)
      expect toy.strain_at(16, own) is some(near)
        and toy.strain_at(16, other) is some(far)
        and near < 1 < far
    }
  }

  toy.apply(:stop_watching)
  toy.survey(false)
  expect toy.chart is none
}

test "a tap where the shark is plants nothing while it's out at sea" {
  var toy = Toy(at_peace())
  expect toy.apply(:tap_shark(:plant)) fails SharkOutOfSight {}
  expect toy.lagoon.reef.heads.is_empty()
}

test "in any window, a tap where the shark is plants there just if that place is in view" (
  window: (u8, u8),
  zoom: (u8, u8, u8),
  shark: (u8, u8),
) {
  var toy = Toy(Lagoon(1)), rng = random.new(1)
  toy.lens.resize(vec2(F32(window.0), F32(window.1)) * 8 + 300)
  toy.apply(:pinch(vec2(F32(zoom.0), F32(zoom.1)) / 255, Vec2.zero(), F32(zoom.2) / 100))
  toy.lagoon.shark.lead(vec2(F32(shark.0), F32(shark.1)) / 255 * floor.size)
  for _ in 0..200 { toy.lagoon.shark.tick(toy.lagoon.reef, edit rng) }

  at = toy.lagoon.shark.body.at
  (first, last) = (toy.lens.place_under(vec2(0, 0)), toy.lens.place_under(vec2(1, 1)))
  if first.x <= at.x <= last.x and first.y <= at.y <= last.y {
    toy.apply(:tap_shark(:plant))
    expect toy.lagoon.reef.heads is [head] and (head.at - at).length() < 1.5
  } else {
    expect toy.apply(:tap_shark(:plant)) fails SharkOutOfSight {}
    expect toy.lagoon.reef.heads.is_empty()
  }
}
