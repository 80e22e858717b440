// The lagoon in the viewer's hands: what each touch does to it, and how its time passes.
import shading { Vec2, saturate }
import ./chart { Chart }
import ./life/body { tick_seconds }
import ./life/fish { Fish }
import ./life/lagoon { Lagoon }
import ./life/layouts { Layout }
import ./life/reef { site_for }
import ./life/ridge { Ridge, boulder_spacing }
import ./life/shark { Shark }
import ./picture/lens { Lens }
import ./rules/refusal { Refusal }

// What a tap does. A drag leads the shark, except that with `rock` it lays a ridge, and with `lift`
// it carries any head that it starts on.
pub type Tool = plant | lift | watch | rock

pub table Pace | speed: F32 {
  paused       | 0
  live_action  | 1
  time_lapse   | 6
}

// Points run from (0, 0) to (1, 1) across the window.
pub type Input =
  | tap(Tool, Vec2)
  | drag(Vec2)
  | let_go
  | pick_up(Vec2)               // The drag that's starting here carries a head, if it's on one.
  | slip(from: Vec2, to: Vec2)  // A press with Lift has moved, by too few pixels to be a drag.
  | end_slip(Tool, Vec2)        // That was a tap, unless it has picked up a head.
  | put_back
  | take_back  // What the pointer has begun wasn't meant.
  | start_ridge(Vec2)
  | extend_ridge(Vec2)
  | end_ridge
  | take_back_ridge
  | steer(Vec2)
  | toggle_route(Tool)
  | tap_shark(Tool)
  | set_free
  | send_away
  | stop_watching
  | arrange(Layout)
  | pinch(point: Vec2, shift: Vec2, scale: F32)

// The ring that spreads over the water from the latest tap.
pub data Splash { at: Vec2 = Vec2.zero(), time: F32 = -100 }

// The head with this id was picked up at `from`. It stays put until it's set down.
data Carry { id: Size, from: Vec2, to: Vec2 }

// What the pointer's drag has taken the place of, until it's let go or taken back: the shark as it
// was before it was led, or the ridge or the move that the keys had begun.
data Displaced { shark: Shark? = none, ridge: Ridge? = none, carry: Carry? = none }

// A slip of half a meter carries a head, however few pixels that is. The rest is for rounding.
const least_carry: F32 = 0.499

// Where the head that's being carried will stand. `head` is its position in the reef's heads.
pub data Outline { head: Int, at: Vec2, radius: F32 }

pub type Toy {
  pub readonly lagoon: Lagoon,
  pub lens: Lens = Lens(),
  pub readonly chart: Chart? = none,
  pub readonly shows_map: Bool = false,
  watched_id: Size? = none,
  ridge: Ridge? = none,  // The one that's being drawn.
  carry: Carry? = none,
  // A drag that picked up a head never leads the shark, even once that head has been put back.
  drag_carries: Bool = false,
  displaced: Displaced = Displaced {},
  pub readonly splash: Splash = Splash {},
  // The seconds that the waves have rolled for. They ignore a time-lapse.
  pub readonly time: F64 = 0,
  pub readonly lag: F32 = 0,  // How many seconds the lagoon is ahead of the picture.
}

pub fn Toy.new(take lagoon: Lagoon) -> Toy { Toy { lagoon } }

pub fn Toy.apply(edit self, input: Input) {
  // Panning and zooming change only the view.
  claim if input is :pinch(_, _, _) { identical(self, Toy { ..old self, lens: @lens }) }

  match input {
    :tap(tool, point) => @tap(tool, @lens.place_under(point))
    :drag(point) => @drag(@lens.place_under(point))
    :let_go => @let_go()
    :pick_up(point) => @pick_up(@lens.place_under(point))
    :slip(from, to) => @slip(@lens.place_under(from), @lens.place_under(to))
    :end_slip(tool, point) => if @drag_carries {
      @let_go()
    } else {
      @tap(tool, @lens.place_under(point))
    }
    :put_back => (@carry, @displaced.carry) = (none, none)
    :take_back => @take_back()
    :start_ridge(point) => {
      @displaced.ridge = @ridge.take()
      @start_ridge(@lens.place_under(point))
    }
    // A drag goes on outside the window, but its ridge stays in view.
    :extend_ridge(point) => @extend_ridge(@lens.place_under(point.map(saturate)))
    :end_ridge => @end_ridge()
    :take_back_ridge => if replace(edit @ridge, @displaced.ridge.take()) is some(drawn) {
      @lagoon.lift_rock(drawn.piece)
    }
    :steer(way) => @steer(@lens.turn(way))
    :toggle_route(tool) => @toggle_route(tool)
    :tap_shark(tool) => @tap(tool, @shark_in_view())
    // An order that's given during a drag isn't taken back with it.
    :set_free => {
      @displaced.shark = none
      @lagoon.shark.set_free()
    }
    :send_away => {
      @displaced.shark = none
      @lagoon.shark.send_away()
    }
    :arrange(layout) => {
      @end_ridge()
      @lagoon.arrange(layout)
    }
    :stop_watching => @watch(none)
    :pinch(point, shift, scale) => @lens.pinch(point, shift, scale)
  }
}

fn Toy.tap(edit self, tool: Tool, at: Vec2) {
  match (tool, @lagoon.reef.head_at(at)) {
    (:plant, none) => @lagoon.plant(at, :small)
    (:plant, some(head)) => @lagoon.enlarge(head)
    (:lift, _) => match @head_to_lift(at) {
      some(head) => @lagoon.lift(head)
      none => @lagoon.lift_rock(@lagoon.rock_near(at, 1.7) else return)
    }
    (:rock, _) => @lagoon.set_boulder(at, @lagoon.new_piece())
    (:watch, _) => return @watch(@lagoon.fish_near(at, 4))
  }

  @splash = Splash { at, time: F32(@time) }
}

// A touch that's right on rock is meant for that, and one that's a fingertip off goes to coral
// first.
fn Toy.head_to_lift(self, at: Vec2) -> Int? {
  if @lagoon.rock_near(at, 1) is none { @lagoon.reef.head_at(at) } else { none }
}

fn Toy.carry_from(self, at: Vec2) -> Carry? {
  Carry { id: @lagoon.reef.heads[try @head_to_lift(at)].id, from: at, to: at }
}

fn Toy.pick_up(edit self, at: Vec2) {
  if @drag_carries { return }
  @displaced.carry = @carry.take()
  @carry = @carry_from(at)
  @drag_carries = @carry is not none
}

fn Toy.slip(edit self, from: Vec2, to: Vec2) {
  if (to - from).length() >= least_carry and @head_to_lift(from) is not none { @pick_up(from) }
  if @drag_carries { @drag(to) }
}

fn Toy.drag(edit self, to: Vec2) {
  if not @drag_carries { return @lead(to) }
  if edit @carry is some(carry) { carry.to = to }
}

fn Toy.lead(edit self, to: Vec2) {
  if @displaced.shark is none { @displaced.shark = @lagoon.shark }
  @lagoon.shark.lead(to)
}

// A pointer that hasn't led the shark doesn't end the route that the keys are drawing.
fn Toy.let_go(edit self) {
  displaced = replace(edit @displaced, Displaced {})
  if displaced.shark is not none { @lagoon.shark.let_go() }
  if replace(edit @drag_carries, false) { @set_down() }
}

fn Toy.take_back(edit self) {
  displaced = replace(edit @displaced, Displaced {})
  if displaced.shark is some(earlier) { @lagoon.shark.resume(earlier) }
  if replace(edit @drag_carries, false) or displaced.carry is not none { @carry = displaced.carry }
}

// It's none too if the head has been taken away since it was picked up.
pub fn Toy.outline(self) -> Outline? {
  carry = try @carry
  place = try @lagoon.reef.heads.find_where(head => head.id == carry.id)
  head = @lagoon.reef.heads[place]
  Outline { head: place, at: site_for(head.at + (carry.to - carry.from)), radius: head.radius() }
}

fn Toy.set_down(edit self) {
  outline = @outline() else return
  @carry = none
  @lagoon.move(outline.head, outline.at)
}

// A key can tap only where a finger could, so that nothing is planted or lifted unseen.
fn Toy.shark_in_view(self) -> Vec2 {
  if not @lens.shows(@lagoon.shark.body.at) { fail Refusal.shark_out_of_sight }
  @lagoon.shark.body.at
}

fn Toy.start_ridge(edit self, at: Vec2) {
  @ridge = Ridge(@lagoon.new_piece(), at)
  @extend_ridge(at)
}

fn Toy.extend_ridge(edit self, to: Vec2) {
  if edit @ridge is some(drawn) { drawn.extend(to, edit @lagoon) }
}

fn Toy.end_ridge(edit self) { (@ridge, @displaced.ridge) = (none, none) }

// Ends the move, the ridge or the route that the keys have begun, or else starts the one that suits
// the tool.
fn Toy.toggle_route(edit self, tool: Tool) {
  at = @lagoon.shark.body.at
  if @outline() is not none {
    @set_down()
  } else if @ridge is not none {
    @ridge = none
  } else if @lagoon.shark.orders == :follow {
    @lagoon.shark.toggle_route()
  } else if tool == :rock {
    @start_ridge(@shark_in_view())
  } else if tool == :lift and @lens.shows(at) and @carry_from(at) is some(carry) {
    @carry = carry
  } else {
    @lagoon.shark.toggle_route()
  }
}

fn Toy.steer(edit self, way: Vec2) {
  if @outline() is some(outline) { return @nudge(outline.at, way) }
  tip = @ridge?.tip else return @lagoon.shark.steer(way)
  to = tip + way * boulder_spacing
  if @lens.shows(to) { @extend_ridge(to) }
}

// An outline stops at the edge of the view, but one that's already beyond it can be brought back.
fn Toy.nudge(edit self, from: Vec2, way: Vec2) {
  to = site_for(from + way)
  if @lens.shows(from) and not @lens.shows(to) { return }
  if edit @carry is some(carry) { carry.to += to - from }
}

// The chart starts afresh, since the last one was of another fish's fears.
fn Toy.watch(edit self, id: Size?) { (@watched_id, @chart) = (id, none) }

// It's none once that fish has left the lagoon.
pub fn Toy.watched(self) -> Fish? { @lagoon.find_fish(try @watched_id) }

// Call this once a frame. There's a chart only while there's a map to show, or a fish's range.
pub fn Toy.survey(edit self, shows_map: Bool) {
  @shows_map = shows_map
  subject = @watched()?.mind
  if not shows_map and subject is none {
    @chart = none
  } else if edit @chart is some(shown) {
    shown.update(@lagoon, subject)
  } else {
    @chart = Chart(@lagoon, subject)
  }
}

// A hidden tab gets no frames, and a slow one can't catch up, so a long gap counts as a short one.
const longest_frame: F32 = 0.11

pub fn Toy.advance(edit self, gap: F32, pace: Pace) {
  if pace == :paused { return }
  seconds = gap.clamp(0, longest_frame)
  @time += seconds
  @lag -= seconds * pace.speed
  while @lag < 0 {
    @lagoon.tick()
    @lag += tick_seconds
  }
}
