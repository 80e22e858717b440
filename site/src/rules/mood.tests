expect Mood { hunger: 0 }.range(0) == 200
expect Mood { hunger: 1000 }.range(0) == 660
expect Mood { hunger: 1000 }.range(1000) == 212
expect Mood { hunger: 1000, scare: 500 }.range(0) == 404
expect (beside_rock(400, 0), beside_rock(400, 750), beside_rock(400, utmost)) == (400, 100, 0)

test "a scare wears off, and a meal takes the edge off hunger" {
  var mood = Mood { hunger: 500 }
  mood.startle(600)
  mood.startle(100)
  mood.pass_time(40, 250)
  expect mood == Mood { hunger: 540, scare: 350 }

  mood.pass_time(900, 900)
  mood.feed(300)
  expect mood == Mood { hunger: 700, scare: 0 }
}
