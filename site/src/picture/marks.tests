import random
import shading { vec2, white }
import ../life/helpers { fill }
import ../life/reef { Reef }
import ../rules/mind { HoleId }
import ../toy { Splash }
import ./lens { Lens }

test "a hole that the watched fish believes is full is ringed in red, and its line goes elsewhere" {
  var rng = random.new(1), reef = Reef()
  reef.plant(vec2(20, 20), :small)
  fill(edit reef, HoleId { head: 0, slot: 0 }, edit rng)
  head = reef.heads[0]
  var one = Fish(0, :convict, head.mouth(0), edit rng)
  one.be_turned_away(reef, Rocks(), edit rng)

  scene = Scene {
    camera: Lens().camera(),
    pixel: 0.1,
    dot: 0.1,
    time: 0,
    lag: 0,
    gloom: 0,
    sunlight: white,
    shark: Shark().body,
    splash: Splash {},
  }

  marks = thoughts_of(one, Rocks(), scene)
  expect marks[..4].map(mark => mark.color) == [full_color, free_color, free_color, free_color]
  expect (marks[0].start - head.mouth(0)).length() < 0.02
  expect (marks[4].end - head.mouth(3)).length() < 0.02
}
