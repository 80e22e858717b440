import ../life/lagoon { Lagoon }
import ../toy { Toy }

// ## A hand and a toy together

// Pixels are from the window's top left corner, and places are in the lagoon's meters.
type Viewer {
  toy: Toy,
  window: Vec2,
  has_fingers: Bool,
  tool: Tool,
  hand: Hand = Hand(),
  time: F64 = 0,
}

// The first screen's coral, in a pause.
fn Viewer.new(window: Vec2, tool: Tool, has_fingers: Bool = true) -> Viewer {
  var toy = Toy(Lagoon(1))
  toy.lens.resize(window)
  toy.apply(:arrange(:patch_reefs)) catch _ { panic("a layout is never refused") }
  Viewer { toy, window, has_fingers, tool }
}

fn Viewer.pixel_of(self, place: Vec2) -> Vec2 {
  camera = @toy.lens.camera()
  @toy.lens.turn((place - camera.top_left) / camera.size) * @window
}

fn Viewer.event_at(self, pixel: Vec2, id: Int = 1, button: Int = main_button) -> PointerEvent {
  PointerEvent {
    x: pixel.x,
    y: pixel.y,
    client_x: pixel.x,
    client_y: pixel.y,
    time_stamp: @time,
    width: @window.x,
    height: @window.y,
    touch: @has_fingers,
    id,
    button,
  }
}

// The page only shows a notice for an input that's refused.
fn Viewer.send(edit self, inputs: [Input]) {
  for input in inputs {
    @toy.apply(input) catch _ {}
  }
}

fn Viewer.press(edit self, pixel: Vec2, id: Int = 1, button: Int = main_button) {
  @send(@hand.press(@event_at(pixel, id: id, button: button), @tool))
}

fn Viewer.move(edit self, pixel: Vec2, id: Int = 1) { @send(@hand.move(@event_at(pixel, id: id))) }

fn Viewer.lift(edit self, pixel: Vec2, id: Int = 1, button: Int = main_button) {
  @send(@hand.lift(@event_at(pixel, id: id, button: button), @tool))
}

// Presses at the first place, goes to each of the others in this many moves, and lets go.
fn Viewer.slide(edit self, places: [Vec2], moves: Int = 1) {
  pixels = places.map(place => @pixel_of(place))
  @press(pixels[0])
  for leg in 1..pixels.size {
    for done in 1..=moves {
      @move(pixels[leg - 1].mix(pixels[leg], F32(done) / F32(moves)))
    }
  }

  @lift(pixels[pixels.size - 1])
}

fn Viewer.capacity(self) -> Int { @toy.lagoon.reef.capacity() }

fn Viewer.has_head_at(self, place: Vec2) -> Bool {
  @toy.lagoon.reef.heads.any(head => (head.at - place).length() < 0.001)
}

// ## Nudging a head

// The first screen has a large head here, which holds 40 of its 221 fish.
const home = vec2(22, 28)

test "on a phone, a nudge of half a meter or more moves a head, however quick it is" {
  var viewer = Viewer(each(vec2(375, 553), vec2(320, 480), vec2(568, 280)), :lift)
  to = vec2(each(F32(23), F32(22.6), F32(22.5)), 28)
  viewer.slide([home, to], moves: each(60, 1, 0))
  expect viewer.capacity() == 221 and viewer.has_head_at(to)
}

test "a finger that slides a meter and comes back leaves the head where it was" {
  var viewer = Viewer(each(vec2(375, 553), vec2(320, 480), vec2(568, 280)), :lift)
  viewer.slide([home, vec2(23, 28), home], moves: each(60, 1))
  expect viewer.capacity() == 221 and viewer.has_head_at(home)
}

test "a finger that slips 2 pixels still lifts a head" {
  var viewer = Viewer(vec2(375, 553), :lift)
  from = viewer.pixel_of(home)
  viewer.press(from)
  viewer.move(from + vec2(0, 2))
  viewer.lift(from + vec2(0, 2))
  expect viewer.capacity() == 181
}

test "in a large window, a mouse still moves a head by 30 cm" {
  var viewer = Viewer(vec2(1280, 800), :lift, has_fingers: false)
  viewer.slide([home, vec2(22.3, 28)])
  expect viewer.capacity() == 221 and viewer.has_head_at(vec2(22.3, 28))
}

// A point that's up to 16 pixels to either side.
type Offset { x: i8, y: i8 }

fn Offset.pixels(self) -> Vec2 { vec2(F32(@x), F32(@y)) / 8 }

test "on any screen, a press with Lift carries a head if it gets far enough, and else lifts it" (
  window: (u8, u8),
  zoom: u8,
  has_fingers: Bool,
  landing: Offset,
  path: List<Offset>,
) {
  var viewer = Viewer(vec2(F32(window.0), F32(window.1)) * 4 + 280, :lift, has_fingers: has_fingers)
  viewer.toy.lens.pinch(vec2(0.5, 0.5), Vec2.zero(), F32(zoom) / 64)
  from = viewer.pixel_of(home + landing.pixels() / 32)
  viewer.press(from)

  var to = from, shift = Vec2.zero(), most_meters: F32 = 0, most_pixels: F32 = 0
  for offset in path {
    to = from + offset.pixels()
    viewer.move(to)
    shift = viewer.toy.lens.turn(offset.pixels() / viewer.window) * viewer.toy.lens.camera().size
    most_meters = max(most_meters, shift.length())
    most_pixels = max(most_pixels, offset.pixels().length())
  }

  viewer.lift(to)

  // Right at a limit, rounding may tip it either way.
  slack: F32 = if has_fingers { 10 } else { 4 }
  if most_meters >= 0.5 or most_pixels > slack + 0.01 {
    expect viewer.capacity() == 221 and viewer.has_head_at(home + shift)
  } else if most_meters < 0.498 and most_pixels < slack - 0.01 {
    expect viewer.capacity() == 181
  }

  expect viewer.toy.lagoon.shark == Lagoon(1).shark
}

// ## Panning and zooming

// All that a press at the middle of the window asks for, if it's let go this many pixels farther
// right. A test's tab can drag only with the main button, so this goes round it.
fn drag_with(button: Int, tool: Tool, pixels: F32) -> List<Input> {
  var viewer = Viewer(vec2(640, 400), tool, has_fingers: false)
  (from, to) = (vec2(320, 200), vec2(320 + pixels, 200))
  expect viewer.hand.press(viewer.event_at(from, button: button), tool).is_empty()
  viewer.hand.move(viewer.event_at(to, button: -1))
    + viewer.hand.lift(viewer.event_at(to, button: button), tool)
}

test "the right button pans with any tool, and never taps" (tool: Tool) {
  expect drag_with(2, tool, 160) == [:pinch(vec2(0.75, 0.5), vec2(0.25, 0), 1), :let_go]
  expect drag_with(2, tool, 0) == [:let_go]
  expect drag_with(1, tool, 160) == [:let_go]

  middle = vec2(0.5, 0.5)
  still = Input.pull(Pull { tool, from: middle, to: middle, is_slight: true })
  expect drag_with(0, tool, 0) == [still, still, :tap(tool, middle)]
}

// The first finger goes 12 pixels before the second lands.
fn Viewer.pinch_early(edit self, place: Vec2) {
  from = @pixel_of(place)
  @press(from)
  @move(from + vec2(12, 0))
  @press(from + vec2(60, 0), id: 2)
  @move(from + vec2(90, 0), id: 2)
  @lift(from + vec2(90, 0), id: 2)
  @lift(from + vec2(12, 0))
}

test "a pinch with an early finger zooms, and leaves the shark its route, Away or Roam" {
  var viewer = Viewer(vec2(640, 400), each(Tool.plant, :lift, :watch))
  viewer.slide([vec2(40, 18), vec2(20, 18)], moves: 20)
  viewer.send(each(List<Input>(), [:send_away], [:set_free]))
  before = copy viewer.toy.lagoon.shark
  viewer.pinch_early(vec2(25, 22))
  expect viewer.toy.lagoon.shark == before and viewer.toy.lens.camera().size.x < 50

  // One finger alone still draws a new route.
  viewer.slide([vec2(30, 20), vec2(26, 20)], moves: 4)
  expect viewer.toy.lagoon.shark.orders == :patrol
  expect viewer.toy.lagoon.shark.route.all(stop => (stop - vec2(28, 20)).length() < 2)
}

test "a right click doesn't end the route that the keys are drawing" {
  var viewer = Viewer(vec2(640, 400), :plant, has_fingers: false)
  viewer.send([:start_or_end(:plant), :steer(vec2(-1, 0))])
  before = copy viewer.toy.lagoon.shark
  viewer.press(vec2(320, 200), button: right_button)
  viewer.lift(vec2(320, 200), button: right_button)
  expect viewer.toy.lagoon.shark == before
}

type Deed = start_or_end | steer(Offset) | send_away | set_free | drag(Offset)

fn Viewer.act(edit self, deed: Deed) {
  match deed {
    :start_or_end => @send([:start_or_end(@tool)])
    :steer(way) => @send([:steer(way.pixels().normalize_or_zero())])
    :send_away => @send([:send_away])
    :set_free => @send([:set_free])
    :drag(by) => @slide([vec2(30, 18), vec2(30, 18) + by.pixels()], moves: 4)
  }
}

// `early` is where the first finger goes before the second lands.
type Look =
  | pinch(early: List<Offset>, spread: Offset, is_canceled: Bool)
  | right_drag(Offset)
  | wheel(Offset)

fn Viewer.look(edit self, look: Look, from: Vec2) {
  match look {
    :pinch(early, spread, is_canceled) => {
      @press(from)
      for offset in early { @move(from + offset.pixels() * 3) }
      @press(from + 50, id: 2)
      @move(from + 50 + spread.pixels(), id: 2)
      for id in [1, 2] {
        if is_canceled { @send(@hand.cancel(@event_at(from, id: id))) } else { @lift(from, id: id) }
        @move(from + 60, id: 2)
      }
    }
    :right_drag(by) => {
      @press(from, button: right_button)
      @move(from + by.pixels())
      @lift(from + by.pixels())
    }
    :wheel(by) => {
      @send([pinch(@event_at(from), gestures.wheel(PointerEvent { dy: by.pixels().y }))])
    }
  }
}

fn expect_alike(toy: Toy, other: Toy) {
  expect toy.lagoon.shark == other.lagoon.shark
  expect toy.lagoon.reef == other.lagoon.reef and toy.outline() == other.outline()
  expect toy.lagoon.cover.rocks.boulders.map(boulder => boulder.at)
    == other.lagoon.cover.rocks.boulders.map(boulder => boulder.at)
}

test "whatever has been begun, panning and zooming change only the view" (
  tool: Tool,
  deeds: List<Deed>,
  looks: [Look; 2],
  starts_on_head: Bool,
) {
  var viewer = Viewer(vec2(640, 400), tool)
  viewer.send([:tap_shark(:plant)])  // With Lift, the keys can then carry it.
  for deed in deeds { viewer.act(deed) }

  var undisturbed = copy viewer
  for look in looks {
    viewer.look(look, viewer.pixel_of(if starts_on_head { home } else { vec2(29, 22) }))
    expect_alike(viewer.toy, undisturbed.toy)
  }

  // Whatever the keys were drawing goes on as it would have.
  viewer.toy.lens = undisturbed.toy.lens
  for deed in [Deed.steer(Offset { x: 0, y: -1 }), :start_or_end] {
    viewer.act(deed)
    undisturbed.act(deed)
    expect_alike(viewer.toy, undisturbed.toy)
  }
}

// ## Clicks that were meant for a panel

test "a tap counts unless it lands where a panel was clicked, within half a second" {
  (has_fingers, pixels, is_same_spot) = each(
    (false, F32(7), true),
    (false, F32(9), false),
    (true, F32(23), true),
    (true, F32(25), false),
  )
  (time, is_soon) = each((499.0, true), (501.0, false))
  var viewer = Viewer(vec2(640, 400), :lift, has_fingers: has_fingers)
  pixel = viewer.pixel_of(home)
  viewer.hand.click_panel(viewer.event_at(pixel + vec2(0.6, 0.8) * pixels))
  viewer.time = time
  viewer.press(pixel)
  viewer.time += 100
  viewer.lift(pixel)
  expect viewer.capacity() == if is_same_spot and is_soon { 221 } else { 181 }
}

test "the rest of a double tap moves no head as it slips, though a real drag from there does" {
  (to, site) = each((vec2(23, 28), home), (vec2(26, 28), vec2(26, 28)))
  var viewer = Viewer(vec2(375, 553), :lift)
  viewer.hand.click_panel(viewer.event_at(viewer.pixel_of(home)))
  viewer.slide([home, to], moves: 8)
  expect viewer.capacity() == 221 and viewer.has_head_at(site)
}
