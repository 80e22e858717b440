// What can be under way together. Each gesture by itself is tested as the toy's input, in
// toy.tests.
import shading { vec2 }
import ./life/floor
import ./toy { Input, Toy }

// The shark starts at (42, 19.5), over the first of these heads.
const heads = [vec2(41, 20), vec2(20, 20)]

fn with_two_heads() -> Toy {
  var lagoon = Lagoon(1)
  for at in heads { lagoon.plant(at, :medium) }
  Toy(lagoon)
}

fn pull_at(tool: Tool, at: Vec2) -> Input {
  :pull(Pull { tool, from: at / floor.size, to: at / floor.size })
}

test "while a drag lays a ridge and the keys have a move, the arrows and D work the move" {
  var toy = with_two_heads()
  for input in [
    Input.start_or_end(:lift),
    pull_at(:rock, vec2(30, 10)),
    :steer(vec2(0, -1)),
    :start_or_end(:lift),
    :drag(:rock, vec2(30, 12) / floor.size),
    :let_go,
  ] {
    toy.apply(input)
  }

  expect toy.lagoon.reef.heads[0].at == vec2(41, 19) and toy.lagoon.cover.rocks.boulders.size == 3
}

type Deed =
  | start_or_end(Tool)
  | tap_shark(Tool)
  | put_away(Tool)
  | pull(Tool, on_shark: Bool)
  | let_go
  | take_back
  | arrange

fn input_for(deed: Deed) -> Input {
  match deed {
    :start_or_end(tool) => :start_or_end(tool)
    :tap_shark(tool) => :tap_shark(tool)
    :put_away(tool) => :put_away(tool)
    :pull(tool, on_shark) => pull_at(tool, heads[if on_shark { 0 } else { 1 }])
    :let_go => :let_go
    :take_back => :take_back
    :arrange => :arrange(:open_meadow)
  }
}

test "no move outlives its head, and nothing is under way once the tools are put away" (
  deeds: List<Deed>,
) {
  var toy = with_two_heads()
  toy.apply(:start_or_end(:lift))
  for deed in deeds {
    toy.apply(input_for(deed)) catch _ {}
    if toy.outline() is some(outline) {
      expect toy.lagoon.reef.heads[outline.head].radius() == outline.radius
    }
  }

  for input in [Input.put_away(:lift), :put_away(:rock), :take_back, :steer(vec2(1, 0))] {
    toy.apply(input)
  }

  expect toy.outline() is none and toy.lagoon.shark.orders != :roam
}

test "a drag that's taken back doesn't revive the keys' move, once its head has been lifted" {
  var toy = with_two_heads()
  for input in [
    Input.start_or_end(:lift),
    pull_at(:lift, each(heads[1], vec2(9, 9))),
    :tap_shark(:lift),
    :take_back,
    :steer(vec2(1, 0)),
  ] {
    toy.apply(input)
  }

  expect toy.outline() is none and toy.lagoon.shark.orders == :patrol
}
