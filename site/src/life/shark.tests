// Every place that the shark passes through in this time.
fn track(edit shark: Shark, seconds: Int) -> List<Vec2> {
  var rng = random.new(1), places = List<Vec2>()
  for _ in 0..seconds * 30 {
    shark.tick(Reef(), edit rng)
    places.push(shark.body.at)
  }

  places
}

fn passes(places: [Vec2], at: Vec2) -> Bool { places.any(place => (place - at).length() < 3) }

test "it comes to where it's led, and circles there when it's let go" {
  var shark = Shark()
  shark.lead(vec2(10, 30))
  _ = track(edit shark, 8)
  shark.let_go()
  expect track(edit shark, 30).all(place => (place - vec2(10, 30)).length() < 4)
}

test "it patrols a line there and back" {
  var shark = Shark()
  for x in 10..=40 { shark.lead(vec2(F32(x), 8)) }
  shark.let_go()
  _ = track(edit shark, 20)
  places = track(edit shark, 25)
  expect passes(places, vec2(11, 8)) and passes(places, vec2(39, 8))
  expect places.all(place => 3 < place.y < 13)
}

test "it patrols a route that's drawn by steering, and is steered as before once that has ended" {
  var shark = Shark()
  shark.toggle_route()
  for _ in 0..8 { shark.steer(vec2(-1, 0)) }
  for _ in 0..4 { shark.steer(vec2(0, 1)) }
  shark.toggle_route()
  _ = track(edit shark, 20)
  places = track(edit shark, 30)
  expect [vec2(41, 19.5), vec2(18, 19.5), vec2(18, 30.5)].all(stop => passes(places, stop))
  expect not passes(places, vec2(30, 26))

  ahead = shark.body.at + vec2(0, -9)
  shark.steer(vec2(0, -1))
  expect shark.orders == :patrol and shark.route == [ahead]
}

test "it leaves the lagoon when it's sent away, and roams it again when it's set free" {
  var shark = Shark()
  shark.send_away()
  _ = track(edit shark, 20)
  expect track(edit shark, 20).all(place => place.y > 50)

  shark.set_free()
  _ = track(edit shark, 15)
  places = track(edit shark, 200)
  expect places.all(place => (floor.keep_inside(place, 0) - place).length() < 1)
  expect places.any(place => place.x < 20) and places.any(place => place.x > 44)
}
