// Every place that the shark passes through in this time.
fn track(edit shark: Shark, seconds: Int) -> List<Vec2> {
  var rng = random.new(1), places = List<Vec2>()
  for _ in 0..seconds * 30 {
    shark.tick(Reef(), edit rng)
    places.push(shark.body.at)
  }

  places
}

fn passes(places: [Vec2], at: Vec2) -> Bool { places.any(place => (place - at).length() < 3) }

test "it comes to where it's led, and circles there when it's let go" {
  var shark = Shark()
  shark.lead(vec2(10, 30))
  _ = track(edit shark, 8)
  shark.let_go()
  expect track(edit shark, 30).all(place => (place - vec2(10, 30)).length() < 4)
}

test "it patrols a line there and back" {
  var shark = Shark()
  for x in 10..=40 { shark.lead(vec2(F32(x), 8)) }
  shark.let_go()
  _ = track(edit shark, 20)
  places = track(edit shark, 25)
  expect passes(places, vec2(11, 8)) and passes(places, vec2(39, 8))
  expect places.all(place => 3 < place.y < 13)
}

type Crossing = top_leftward | top_rightward | bottom_leftward | bottom_rightward

// How it crosses the middle of a U that's this wide, in two minutes of patrolling it.
fn crossings_of_u(width: F32) -> List<Crossing> {
  var shark = Shark(), crossings = List<Crossing>()
  for stop in [vec2(20, 10), vec2(20, 25), vec2(20 + width, 25), vec2(20 + width, 10)] {
    shark.lead(stop)
    _ = track(edit shark, 1)
  }

  shark.let_go()
  _ = track(edit shark, 30)
  (places, middle) = (track(edit shark, 120), 20 + width / 2)
  for index in 1..places.size {
    (from, to) = (places[index - 1], places[index])
    if from.x < middle <= to.x {
      crossings.push(if to.y < 17.5 { :top_rightward } else { :bottom_rightward })
    } else if to.x < middle <= from.x {
      crossings.push(if to.y < 17.5 { :top_leftward } else { :bottom_leftward })
    }
  }

  Crossing.all.filter(crossing => crossings.has(crossing))
}

test "it swims a U that's 8 m wide as a loop, and one that's 10 m wide there and back" {
  expect crossings_of_u(8) == [:top_leftward, :bottom_rightward]
  expect crossings_of_u(10) == [:bottom_leftward, :bottom_rightward]
}

test "it forgets the start of a route of seven sweeps across the lagoon" {
  var shark = Shark()
  for sweep in 0..7 {
    for x in if sweep % 2 == 0 { [F32(2), 62] } else { [F32(62), 2] } {
      shark.lead(vec2(x, F32(8 + sweep * 4)))
    }
  }

  shark.let_go()

  // A route may cut a corner by less than the way between two stops.
  start = shark.route[0]
  expect 30 < start.x < 38 and (start.y - 12).abs() < stop_spacing
  expect shark.route.all(stop => stop.y > 11) and passes(shark.route, vec2(62, 32))
}

test "it patrols a route that's drawn by steering, and is steered as before once that has ended" {
  var shark = Shark()
  shark.start_route()
  for _ in 0..8 { shark.steer(vec2(-1, 0)) }
  for _ in 0..4 { shark.steer(vec2(0, 1)) }
  shark.let_go()
  _ = track(edit shark, 20)
  places = track(edit shark, 30)
  expect [vec2(41, 19.5), vec2(18, 19.5), vec2(18, 30.5)].all(stop => passes(places, stop))
  expect not passes(places, vec2(30, 26))

  ahead = shark.body.at + vec2(0, -9)
  shark.steer(vec2(0, -1))
  expect shark.orders == :patrol and shark.route == [ahead]
}

test "it leaves the lagoon when it's sent away, and roams it again when it's set free" {
  var shark = Shark()
  shark.send_away()
  _ = track(edit shark, 20)
  expect track(edit shark, 20).all(place => place.y > 50)

  shark.set_free()
  _ = track(edit shark, 15)
  places = track(edit shark, 200)
  expect places.all(place => (floor.keep_inside(place, 0) - place).length() < 1)
  expect places.any(place => place.x < 20) and places.any(place => place.x > 44)
}
