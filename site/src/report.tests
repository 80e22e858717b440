import random
import shading { vec2 }
import ./life/helpers { at_peace, fill, lay, run_for, with_heads }
import ./life/senses { Alarm }
import ./rules/mind { HoleId }
import ./rules/rock { Rocks }

test "a portrait counts the holes that the fish believes in, and not those that really have room" {
  var lagoon = at_peace()
  lagoon.plant(vec2(20, 20), :medium)
  run_for(edit lagoon, 30)
  grazer = lagoon.swimmers[0]
  lagoon.shark.lead(vec2(20, 20))
  run_for(edit lagoon, 14)

  report = Report.of(lagoon, grazer)
  expect (report.swimming, report.hiding, report.room_left) == (0, lagoon.reef.capacity(), 0)
  portrait = report.portrait else panic("a fish is being watched")
  expect (portrait.doing, portrait.holes_trusted, portrait.holes_known) == ("Grazing", 6, 6)
  expect portrait.sprint is some(sprint) and sprint < 500
}

test "a portrait passes over a hole that's believed full, and allows for grass and a scare" {
  var lagoon = at_peace(), rng = random.new(1)
  lagoon.plant(vec2(20, 20), :small)
  var reef = copy lagoon.reef
  fill(edit reef, HoleId { head: 0, slot: 0 }, edit rng)
  mouth = reef.heads[0].mouth(0)
  var one = Fish(0, :convict, mouth, edit rng)
  one.be_turned_away(reef, Rocks(), edit rng)
  calm = Portrait.of(one, lagoon)
  expect (calm.holes_trusted, calm.holes_known) == (3, 4)
  expect calm.sprint is some(sprint) and 70 <= sprint <= 72  // That's to the fourth hole.

  // Fully grown grass gives a hunter 360 of cover.
  expect calm.range == Mood { hunger: calm.mood.hunger }.range(360)
  expect one.notice(Alarm { at: mouth, radius: 1, fright: 1000 }, Rocks())
  expect Portrait.of(one, lagoon).range == Mood { ..calm.mood, scare: 1000 }.range(360)
}

test "with holes for 221 fish and 40 inside, there's room left for 181" {
  var lagoon = Lagoon.settled(1)
  expect Report.of(lagoon, none).room_left == 221

  while Report.of(lagoon, none).hiding != 40 { lagoon.tick() }
  expect Report.of(lagoon, none).room_left == 181
}

// The heads' nearest holes are at (33.57, 20.39) and (21.65, 19.65).
test "a portrait gives the sprint to the nearest hole that rock doesn't hide, if there's any" {
  var lagoon = with_heads([vec2(34, 20), vec2(21, 20)], stage: :small), rng = random.new(1)
  var one = Fish(0, :convict, vec2(28, 20), edit rng)
  one.be_turned_away(lagoon.reef, Rocks(), edit rng)  // That has it look round.
  in_the_open = Portrait.of(one, lagoon)
  expect in_the_open.sprint == 558

  lay(edit lagoon, [vec2(30, 20)])
  by_rock = Portrait.of(one, lagoon)
  expect by_rock.sprint == 635 and by_rock.range < in_the_open.range

  lay(edit lagoon, [vec2(26, 20)])
  walled_off = Portrait.of(one, lagoon)
  expect walled_off.sprint is none and walled_off.holes_trusted == 8
}
