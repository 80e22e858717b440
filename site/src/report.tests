import shading { vec2 }
import ./life/helpers { at_peace, run_for }

test "a portrait counts the holes that the fish believes in, and not those that really have room" {
  var lagoon = at_peace()
  lagoon.plant(vec2(20, 20), :medium)
  run_for(edit lagoon, 30)
  grazer = lagoon.swimmers[0]
  lagoon.shark.lead(vec2(20, 20))
  run_for(edit lagoon, 14)

  report = Report.of(lagoon, grazer)
  expect (report.swimming, report.hiding) == (0, report.room)
  portrait = report.portrait else panic("a fish is being watched")
  expect (portrait.doing, portrait.holes_trusted, portrait.holes_known) == ("Grazing", 6, 6)
  expect portrait.sprint is some(sprint) and sprint < 500
}
