import ./life/helpers { at_peace, lay, run_for }
import ./toy { Toy }

fn Chart.at(self, x: Int, y: Int) -> F32 { @strains[y * 3 / 2 * columns + x * 3 / 2] }

test "strain rises with the sprint home, and rises again where the shark has been seen" {
  var lagoon = at_peace()
  lagoon.plant(vec2(20, 20), :medium)
  run_for(edit lagoon, 40)
  var chart = Chart(lagoon, none)
  expect chart.at(20, 20) < 0.2 < chart.at(22, 20) < 1 < chart.at(26, 20) < chart.at(40, 20)
  expect chart.at(40, 20) == worst_strain

  before = chart.at(24, 20)
  lagoon.shark.lead(vec2(26, 20))
  run_for(edit lagoon, 12)
  for _ in 0..60 { chart.update(lagoon, none) }
  expect chart.at(24, 20) > before * 2
}

test "a fish's own map closes in when it's scared, and leaves out a head that it doesn't know of" {
  var lagoon = at_peace()
  lagoon.plant(vec2(20, 20), :medium)
  lagoon.plant(vec2(40, 20), :medium)
  var mind = Mind {
    mood: ordinary_mood,
    beliefs: senses.first_impressions(vec2(20, 20), lagoon.reef),
  }

  expect Chart(lagoon, mind).at(22, 20) < 1 < Chart(lagoon, mind).at(40, 20)

  mind.mood.startle(1000)
  expect Chart(lagoon, mind).at(22, 20) > 1
}

test "a fish's own map opens no ground round the holes that it believes are full" {
  var lagoon = at_peace()
  lagoon.plant(vec2(20, 20), :medium)
  lagoon.plant(vec2(30, 20), :medium)
  var mind = Mind {
    mood: ordinary_mood,
    beliefs: senses.first_impressions(vec2(25, 20), lagoon.reef),
  }

  var chart = Chart(lagoon, mind)
  expect chart.at(20, 20) < 1 and chart.at(25, 20) < 1 and chart.at(30, 20) < 1

  for edit belief in mind.beliefs { belief.has_room = belief.hole.head == 0 }
  for _ in 0..90 { chart.update(lagoon, mind) }
  expect chart.at(20, 20) < 1 < chart.at(25, 20) < chart.at(30, 20)

  // What's shown has settled on what a fresh survey finds.
  for cell, strain in Chart(lagoon, mind).strains {
    expect (chart.strains[cell] - strain).abs() < 0.01
  }
}

test "the map leaves out a boulder's shadow and its fringe, for any fish" {
  var lagoon = at_peace()
  lagoon.plant(vec2(28, 20), :large)
  run_for(edit lagoon, 90)
  hungry = Mind {
    mood: Mood { hunger: 700 },
    beliefs: senses.first_impressions(vec2(28, 20), lagoon.reef),
  }

  subject = each(none, some(hungry))
  (behind, beside, opposite) = (vec2(32.5, 20), vec2(31.5, 21.5), vec2(23.5, 20))
  expect [behind, beside, opposite].all(at => strain_at(at, lagoon, subject) < 1)

  lay(edit lagoon, [vec2(31, 20)])
  expect strain_at(behind, lagoon, subject) == worst_strain
  expect strain_at(opposite, lagoon, subject) < 1 < strain_at(beside, lagoon, subject)
  expect exposure_at(hungry.beliefs, floor.to_spot(beside), lagoon.cover.rocks) is not none
}

test "the chart is of the watched fish's fears, from the first frame on" {
  var lagoon = Lagoon(1)
  lagoon.shark.send_away()
  lagoon.plant(vec2(16, 8), :small)
  lagoon.plant(vec2(16, 32), :small)
  run_for(edit lagoon, 3)
  var toy = Toy(lagoon)

  // A fish knows only of its own head, since the other is out of sight.
  for (own, other) in [(8, 32), (32, 8)] {
    toy.apply(:tap(:watch, vec2(16, F32(own)) / floor.size))
    for _ in 0..30 {
      toy.survey(false)
      expect toy.chart is some(chart) and chart.at(16, own) < 1 < chart.at(16, other)
    }
  }

  toy.apply(:stop_watching)
  toy.survey(false)
  expect toy.chart is none
}
