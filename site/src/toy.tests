import random
import shading { vec2 }
import ./life/floor
import ./life/helpers { at_peace, lay, with_heads }
import ./life/reef { Head }
import ./life/shark { Orders }
import ./rules/refusal { Refusal }

test "taps plant a head, grow it twice, and lift it" {
  var toy = Toy(Lagoon(1))
  point = vec2(0.25, 0.5)
  toy.apply(:tap(:plant, point))
  expect toy.lagoon.reef.heads.map(head => (head.at, head.holes.size)) == [(vec2(16, 20), 4)]

  toy.apply(:tap(:plant, point))
  toy.apply(:tap(:plant, point))
  expect toy.apply(:tap(:plant, point)) fails Refusal.fully_grown
  toy.apply(:tap(:lift, vec2(0.35, 0.5)))
  expect toy.lagoon.reef.heads.map(head => head.holes.size) == [9]

  toy.apply(:tap(:lift, point))
  expect toy.lagoon.reef.heads.is_empty()
}

test "the lagoon takes only so many heads" {
  var toy = Toy(Lagoon(1))
  for k in 0..32 {
    toy.apply(:tap(:plant, vec2(F32(k % 8 + 1), F32(k / 8 + 1)) / 9))
  }

  expect toy.apply(:tap(:plant, vec2(0.5, 0.9))) fails Refusal.too_many_heads
}

test "the lagoon ticks 30 times a second at any frame rate, times its pace" {
  frame_rate = each(10, 60, 144)
  (pace, ticks) = each((Pace.paused, 0), (Pace.live_action, 30), (Pace.time_lapse, 180))
  var toy = Toy(Lagoon(1))
  toy.advance(0.001, :live_action)
  for _ in 0..frame_rate { toy.advance(1 / F32(frame_rate), pace) }
  expect toy.lagoon.ticks == 1 + ticks
}

test "a tap where the shark is plants nothing while it's out at sea" {
  var toy = Toy(at_peace())
  expect toy.apply(:tap_shark(:plant)) fails Refusal.shark_out_of_sight
  expect toy.lagoon.reef.heads.is_empty()
}

test "in any window, a tap where the shark is plants there just if that place is in view" (
  window: (u8, u8),
  zoom: (u8, u8, u8),
  shark: (u8, u8),
) {
  var toy = Toy(Lagoon(1)), rng = random.new(1)
  toy.lens.resize(vec2(F32(window.0), F32(window.1)) * 8 + 300)
  toy.apply(:pinch(vec2(F32(zoom.0), F32(zoom.1)) / 255, Vec2.zero(), F32(zoom.2) / 100))
  toy.lagoon.shark.lead(vec2(F32(shark.0), F32(shark.1)) / 255 * floor.size)
  for _ in 0..200 { toy.lagoon.shark.tick(toy.lagoon.reef, edit rng) }

  at = toy.lagoon.shark.body.at
  (first, last) = (toy.lens.place_under(vec2(0, 0)), toy.lens.place_under(vec2(1, 1)))
  if first.x <= at.x <= last.x and first.y <= at.y <= last.y {
    toy.apply(:tap_shark(:plant))
    expect toy.lagoon.reef.heads is [head] and (head.at - at).length() < 1.5
  } else {
    expect toy.apply(:tap_shark(:plant)) fails Refusal.shark_out_of_sight
    expect toy.lagoon.reef.heads.is_empty()
  }
}

fn point_of(x: F32, y: F32) -> Vec2 { vec2(x, y) / floor.size }

// A drag from one place to another in the whole lagoon's view, which hasn't been let go yet.
fn Toy.hold(edit self, tool: Tool, from: Vec2, to: Vec2) {
  @apply(:pull(Pull { tool, from: from / floor.size, to: to / floor.size }))
  @apply(:drag(tool, to / floor.size))
}

fn Toy.boulder_count(self) -> Size { @lagoon.cover.rocks.boulders.size }

test "a tap lifts a lone boulder, or all that one drag laid, though they touch" {
  var toy = Toy(Lagoon(1))
  toy.apply(:tap(:rock, point_of(29.5, 20)))
  toy.hold(:rock, vec2(28, 14), vec2(28, 26))
  toy.apply(:let_go)
  toy.apply(:tap(:rock, point_of(28, 27)))
  expect toy.boulder_count() == 15 and toy.lagoon.shark == Lagoon(1).shark
  for (x, y, left) in [(F32(26), F32(20), 15), (28, 16, 2), (29.5, 21.5, 1), (28, 27, 0)] {
    toy.apply(:tap(:lift, point_of(x, y)))
    expect toy.boulder_count() == left
  }
}

test "between a head and a boulder, a tap lifts the one that it's on" {
  (x, heads, boulders) = each((F32(29.7), 0, 1), (F32(30.2), 1, 0))
  var toy = Toy(Lagoon(1))
  toy.lagoon.plant(vec2(28, 20), :large)
  toy.apply(:tap(:rock, point_of(31, 20)))
  toy.apply(:tap(:lift, point_of(x, 20)))
  expect (toy.lagoon.reef.heads.size, toy.boulder_count()) == (heads, boulders)
}

test "the lagoon takes only so many boulders" {
  var toy = Toy(Lagoon(1))
  for k in 0..200 {
    toy.apply(:tap(:rock, point_of(F32(k % 20 * 3), F32(k / 20 * 3))))
  }

  expect toy.apply(:tap(:rock, point_of(30, 35))) fails Refusal.too_many_boulders
  expect toy.boulder_count() == 200
}

test "the keys draw a ridge from the shark to the edge of the view, and leave its orders alone" {
  var toy = Toy(Lagoon(1))
  toy.apply(:start_or_end(:rock))
  for _ in 0..30 { toy.apply(:steer(vec2(0, -1))) }
  expect toy.boulder_count() == 20 and toy.lagoon.shark == Lagoon(1).shark

  // Once it has ended, the arrows steer the shark again.
  toy.apply(each(Input.start_or_end(:rock), :put_away(:rock), :arrange(:lattice)))
  toy.apply(:steer(vec2(1, 0)))
  expect toy.lagoon.shark.orders == :patrol
}

test "the keys start no ridge out of sight, or before the shark's route has been ended" {
  var toy = Toy(at_peace())
  expect toy.apply(:start_or_end(:rock)) fails Refusal.shark_out_of_sight
  toy.apply(:start_or_end(:plant))
  toy.apply(:start_or_end(:rock))
  expect toy.boulder_count() == 0 and toy.lagoon.shark.orders == :patrol
}

test "a drag that leaves the window lays no rock out of sight" {
  var toy = Toy(Lagoon(1))
  toy.apply(:pinch(vec2(0.5, 0.5), Vec2.zero(), 2))
  (from, to) = (vec2(0.5, 0.5), vec2(0.5, 3))
  toy.apply(:pull(Pull { tool: :rock, from, to }))
  toy.apply(:drag(:rock, to))
  expect toy.boulder_count() == 11
}

// ## Carrying a head

fn Toy.has_heads_at(self, places: [Vec2]) -> Bool {
  @lagoon.reef.heads.map(head => floor.to_spot(head.at + 0.005))
    == places.map(at => floor.to_spot(at + 0.005))
}

test "a head stays put while its outline is carried, and then shifts by as much as the pointer did" {
  var toy = Toy(with_heads([vec2(28, 20)], stage: :large))
  (before, shark) = (copy toy.lagoon.reef.heads[0], copy toy.lagoon.shark)
  toy.hold(:lift, vec2(29, 20), vec2(30, 20.5))
  expect toy.lagoon.reef.heads == [before]
  expect toy.outline() == Outline { head: 0, at: vec2(29, 20.5), radius: before.radius() }

  toy.apply(:let_go)
  expect toy.lagoon.reef.heads == [Head { ..before, at: vec2(29, 20.5) }]
  expect toy.outline() is none and toy.lagoon.shark == shark
}

test "a head that's carried too close to another stays where it was" {
  var toy = Toy(with_heads([vec2(22, 20), vec2(34, 20)]))
  toy.hold(:lift, vec2(34, 20), vec2(25.5, 20))
  expect toy.apply(:let_go) fails Refusal.head_near_head
  expect toy.has_heads_at([vec2(22, 20), vec2(34, 20)]) and toy.outline() is none

  toy.hold(:lift, vec2(34, 20), vec2(25.7, 20))
  toy.apply(:let_go)
  expect toy.has_heads_at([vec2(22, 20), vec2(25.7, 20)])
}

test "a head and its outline keep a meter inside the edge" {
  (to, site) = each((vec2(0.2, 20), vec2(1, 20)), (vec2(90, 55), vec2(63, 39)))
  var toy = Toy(with_heads([vec2(20, 20)]))
  toy.hold(:lift, vec2(20, 20), to)
  expect toy.outline()?.at == site
  toy.apply(:let_go)
  expect toy.has_heads_at([site])
}

test "a head can be moved in a full lagoon" {
  places = List.filled_by(32, k => vec2(F32(k % 8 + 1), F32(k / 8 + 1)) * 5)
  var toy = Toy(with_heads(places))
  toy.hold(:lift, places[0], vec2(50, 30))
  toy.apply(:let_go)
  expect toy.has_heads_at([vec2(50, 30)] + places[1..])
}

test "a drag that starts in open water or right on rock leads the shark, and moves no head" {
  var toy = Toy(with_heads([vec2(28, 20)], stage: :large))
  lay(edit toy.lagoon, [vec2(31, 20)])
  toy.hold(:lift, each(vec2(20, 20), vec2(30.2, 20)), vec2(28, 20))
  toy.apply(:drag(:lift, point_of(36, 20)))
  expect toy.outline() is none
  toy.apply(:let_go)
  expect toy.has_heads_at([vec2(28, 20)]) and toy.lagoon.shark.orders == :patrol
}

test "a drag whose head is put back or taken away moves no head, and doesn't lead the shark" {
  var toy = with_shark_over_head()
  toy.lagoon.plant(vec2(10, 10), :medium)
  toy.hold(:lift, vec2(41, 20), vec2(32, 20))
  toy.apply(each(Input.put_away(:lift), :tap_shark(:lift), :arrange(:lattice)))
  heads = copy toy.lagoon.reef.heads
  toy.apply(:drag(:lift, point_of(33, 20)))
  expect toy.outline() is none
  toy.apply(:let_go)
  expect toy.lagoon.reef.heads == heads and toy.lagoon.shark == Lagoon(1).shark

  toy.apply(:drag(:lift, point_of(33, 20)))
  expect toy.lagoon.shark.orders == :follow
}

test "a drag keeps hold of its head as another is lifted, and as the view zooms" {
  var toy = with_shark_over_head()
  for at in [vec2(28, 20), vec2(50, 10)] { toy.lagoon.plant(at, :medium) }
  toy.hold(:lift, vec2(28, 20), vec2(32, 20))
  toy.apply(:tap_shark(:lift))
  toy.apply(:pinch(vec2(0.5, 0.5), Vec2.zero(), 2))
  toy.apply(:drag(:lift, vec2(0.75, 0.5)))
  toy.apply(:let_go)
  expect toy.has_heads_at([vec2(40, 20), vec2(50, 10)])
}

// The shark starts at (42, 19.5), over the edge of this head.
fn with_shark_over_head() -> Toy {
  var toy = Toy(Lagoon(1))
  toy.lagoon.plant(vec2(41, 20), :medium)
  toy
}

fn Toy.press(edit self, way: Vec2, times: Int) {
  for _ in 0..times { @apply(:steer(way)) }
}

test "the keys carry the head that the shark is over, a meter at a time, and leave its orders alone" {
  var toy = with_shark_over_head()
  toy.apply(:start_or_end(:lift))
  toy.press(vec2(-1, 0), 3)

  // It stops a meter from the edge, and the first step back takes effect.
  toy.press(vec2(0, -1), 30)
  toy.press(vec2(0, 1), 1)
  expect toy.outline()?.at == vec2(38, 2) and toy.has_heads_at([vec2(41, 20)])

  toy.apply(:start_or_end(:lift))
  expect toy.has_heads_at([vec2(38, 2)]) and toy.lagoon.shark == Lagoon(1).shark
}

test "once the keys' head is set down, put back or taken away, the arrows steer the shark again" {
  var toy = with_shark_over_head()
  toy.apply(:start_or_end(:lift))
  toy.apply(
    each(Input.start_or_end(:lift), :put_away(:lift), :tap_shark(:lift), :arrange(:lattice))
  )
  toy.press(vec2(1, 0), 1)
  expect toy.outline() is none and toy.lagoon.shark.orders == :patrol
}

test "the keys carry no outline out of view, but can bring one back" {
  var toy = with_shark_over_head()
  toy.apply(:start_or_end(:lift))
  toy.press(vec2(1, 0), 10)
  toy.apply(:pinch(vec2(0.5, 0.5), Vec2.zero(), 2))
  toy.press(vec2(-1, 0), 50)
  expect toy.outline()?.at == vec2(16, 20)
}

test "D is for the shark's route unless, with Lift, it's in view over a head and has none begun" {
  var toy = with_shark_over_head()
  for input in [Input.start_or_end(:plant), :start_or_end(:lift)] { toy.apply(input) }
  expect toy.outline() is none and toy.lagoon.shark.orders == :patrol

  toy.apply(each(Input.pinch(Vec2.zero(), Vec2.zero(), 2), :tap_shark(:lift)))
  toy.apply(:start_or_end(:lift))
  expect toy.outline() is none and toy.lagoon.shark.orders == :follow
}

// ## Taking a drag back

test "a shark whose drag is taken back swims back to its patrol from where it was led" {
  var toy = Toy(Lagoon(1))
  for input in [Input.drag(:plant, point_of(40, 18)), :drag(:plant, point_of(20, 18)), :let_go] {
    toy.apply(input)
  }

  route = copy toy.lagoon.shark.route
  toy.apply(:drag(:plant, point_of(25, 34)))
  for _ in 0..50 { toy.advance(0.1, :live_action) }
  toy.apply(:take_back)
  expect toy.lagoon.shark.route == route and toy.lagoon.shark.body.is_within(3, vec2(25, 34))

  var track = List<Vec2>()
  for _ in 0..250 {
    toy.advance(0.1, :live_action)
    track.push(toy.lagoon.shark.body.at)
  }

  for end in [vec2(40, 18), vec2(20, 18)] { expect track.any(at => (at - end).length() < 3) }
}

test "an order that's given during a drag isn't taken back with it" {
  (order, orders) = each((Input.send_away, Orders.stay_away), (Input.set_free, Orders.roam))
  var toy = Toy(Lagoon(1))
  for input in [Input.steer(vec2(1, 0)), :drag(:plant, point_of(20, 18)), order] {
    toy.apply(input)
  }

  for _ in 0..each(0, 1) { toy.apply(:drag(:plant, point_of(25, 18))) }
  toy.apply(:take_back)
  expect toy.lagoon.shark.orders == orders
}

test "a drag that's taken back doesn't revive the keys' ridge or move, once the tool has changed" {
  var toy = with_shark_over_head()
  (tool, from) = each((Tool.lift, vec2(41, 20)), (Tool.rock, vec2(9, 9)))
  toy.apply(:start_or_end(tool)) catch _ {}  // The keys' ridge starts too close to the head.
  toy.hold(tool, from, from)
  for input in [Input.put_away(tool), :take_back] { toy.apply(input) }
  toy.press(vec2(1, 0), 1)
  expect toy.outline() is none and toy.lagoon.shark.orders == :patrol
}
