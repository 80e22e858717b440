// What the pointer and the keys are in the middle of: a route, a ridge or a move. Points run from
// (0, 0) to (1, 1) across the window, and the lens turns them into places.
import shading { Vec2, saturate }
import ./life/lagoon { Lagoon }
import ./life/reef { Reef, site_for }
import ./life/ridge { Ridge, boulder_spacing }
import ./life/shark { Shark }
import ./picture/lens { Lens }
import ./rules/refusal { Refusal }

// What a tap does. A drag leads the shark, except that with `rock` it lays a ridge, and with `lift`
// it carries any head that it starts on.
pub type Tool = plant | lift | watch | rock

// A press that has moved, with the tool that was on as it began. It's slight if it has gone too few
// pixels to be sure that it's a drag.
pub data Pull { tool: Tool, from: Vec2, to: Vec2, is_slight: Bool = false }

// A pull of half a meter carries a head, however slight it is. The rest is for rounding.
const least_carry: F32 = 0.499

// The head with this id was picked up at `from`. It stays put until it's set down.
data Move { id: Size, from: Vec2, to: Vec2 }

// Where the head that's being moved will stand. `head` is its index in the reef's heads.
pub data Outline { head: Int, at: Vec2, radius: F32 }

// What the pointer is doing. Each case holds what the drag has taken the place of, which returns if
// it's taken back: the shark before it was led, and the ridge or the move that the keys had begun.
type Drag =
  | idle
  | leading(shark: Shark?, move: Move?)  // It has a move only if it began with Lift.
  | laying(ridge: Ridge?)
  | carrying(move: Move?)  // It never leads the shark, even once its head has been put back.

// The pointer and the keys share one ridge and one move, so either can go on with what the other
// began. Both are under way together only if the tool changed after a press, and the keys then work
// the move. The shark keeps its own route.
pub type Gesture { drag: Drag = :idle, ridge: Ridge? = none, move: Move? = none }

pub fn Gesture.new() -> Gesture { Gesture {} }

// ## The pointer

pub fn Gesture.is_carrying(self) -> Bool { @drag is :carrying(_) }

// Takes hold of whatever suits the tool, if the pull is enough for that. The shark needs no hold.
pub fn Gesture.pull(edit self, pull: Pull, lens: Lens, edit lagoon: Lagoon) {
  (from, to) = (lens.place_under(pull.from), lens.place_under(pull.to))
  if pull.tool == :rock and not pull.is_slight {
    @drag = :laying(@ridge.take())
    @start_ridge(from, edit lagoon)
  } else if pull.tool == :lift {
    move = move_from(from, lagoon)
    is_enough = not pull.is_slight or (move is not none and (to - from).length() >= least_carry)
    if is_enough and not @is_carrying() {
      displaced = replace(edit @move, move)
      @drag = if move is none { :leading(none, displaced) } else { :carrying(displaced) }
    }

    if @is_carrying() { @carry_to(to) }
  }
}

pub fn Gesture.drag_to(edit self, tool: Tool, point: Vec2, lens: Lens, edit lagoon: Lagoon) {
  if tool == :rock {
    // A drag goes on outside the window, but its ridge stays in view.
    @extend_ridge(lens.place_under(point.map(saturate)), edit lagoon)
  } else if @is_carrying() {
    @carry_to(lens.place_under(point))
  } else {
    @lead(lens.place_under(point), edit lagoon.shark)
  }
}

// Ends the drag, and keeps what it has done.
pub fn Gesture.let_go(edit self, edit lagoon: Lagoon) {
  match replace(edit @drag, :idle) {
    // A pointer that hasn't led the shark doesn't end the route that the keys are drawing.
    :idle | :leading(none, _) => {}
    :leading(some(_), _) => lagoon.shark.let_go()
    :laying(_) => @ridge = none
    :carrying(_) => @set_down(edit lagoon)
  }
}

// Ends the drag, and undoes it.
pub fn Gesture.take_back(edit self, edit lagoon: Lagoon) {
  match replace(edit @drag, :idle) {
    :idle => {}
    :leading(shark, move) => {
      if shark is some(earlier) { lagoon.shark.resume(earlier) }
      if move is not none { @move = move }
    }
    :laying(ridge) => if replace(edit @ridge, ridge) is some(laid) { lagoon.lift_rock(laid.piece) }
    :carrying(move) => @move = move
  }

  @forget_lifted_head(lagoon.reef)
}

// Gives up whatever a tool has under way, for good. A ridge stays as far as it has been laid, and a
// head stays where it was.
pub fn Gesture.put_away(edit self, tool: Tool) {
  if tool == :rock {
    @ridge = none
    if edit @drag is :laying(ridge) { ridge = none }
  } else if tool == :lift {
    @move = none
    if edit @drag is :leading(_, move) | :carrying(move) { move = none }
  }
}

// ## The keys

// Ends the move, the ridge or the route that's under way, or else starts the one that suits the
// tool.
pub fn Gesture.start_or_end(edit self, tool: Tool, lens: Lens, edit lagoon: Lagoon) {
  if @move is not none {
    @set_down(edit lagoon)
  } else if @ridge is not none {
    @ridge = none
  } else if lagoon.shark.orders == :follow {
    lagoon.shark.let_go()
  } else {
    @start_at_shark(tool, lens, edit lagoon)
  }
}

fn Gesture.start_at_shark(edit self, tool: Tool, lens: Lens, edit lagoon: Lagoon) {
  at = lagoon.shark.body.at
  if tool == :rock {
    @start_ridge(shark_in_view(lens, lagoon), edit lagoon)
  } else if tool == :lift and lens.shows(at) and move_from(at, lagoon) is some(move) {
    @move = move
  } else {
    lagoon.shark.start_route()
  }
}

pub fn Gesture.steer(edit self, way: Vec2, lens: Lens, edit lagoon: Lagoon) {
  if @outline(lagoon.reef) is some(outline) { return @nudge(outline.at, way, lens) }
  tip = @ridge?.tip else return lagoon.shark.steer(way)
  to = tip + way * boulder_spacing
  if lens.shows(to) { @extend_ridge(to, edit lagoon) }
}

// A key can tap only where a finger could, so that nothing is planted or lifted unseen.
pub fn shark_in_view(lens: Lens, lagoon: Lagoon) -> Vec2 {
  if not lens.shows(lagoon.shark.body.at) { fail Refusal.shark_out_of_sight }
  lagoon.shark.body.at
}

// ## A route

fn Gesture.lead(edit self, to: Vec2, edit shark: Shark) {
  if @drag is not :leading(_, _) { @drag = :leading(none, none) }
  if edit @drag is :leading(earlier, _) and earlier is none { earlier = copy shark }
  shark.lead(to)
}

// An order that's given during a drag isn't taken back with it.
pub fn Gesture.forget_earlier_orders(edit self) {
  if edit @drag is :leading(earlier, _) { earlier = none }
}

// ## A ridge

fn Gesture.start_ridge(edit self, at: Vec2, edit lagoon: Lagoon) {
  @ridge = Ridge(lagoon.new_piece(), at)
  @extend_ridge(at, edit lagoon)
}

fn Gesture.extend_ridge(edit self, to: Vec2, edit lagoon: Lagoon) {
  if edit @ridge is some(ridge) { ridge.extend(to, edit lagoon) }
}

// ## A move

// A touch that's right on rock is meant for that, and one that's a fingertip off goes to coral
// first.
pub fn head_to_lift(at: Vec2, lagoon: Lagoon) -> Int? {
  if lagoon.rock_near(at, 1) is none { lagoon.reef.head_at(at) } else { none }
}

fn move_from(at: Vec2, lagoon: Lagoon) -> Move? {
  Move { id: lagoon.reef.heads[try head_to_lift(at, lagoon)].id, from: at, to: at }
}

// A move ends with its head, so call this whenever one may have been taken away.
pub fn Gesture.forget_lifted_head(edit self, reef: Reef) {
  if @move is some(move) and reef.heads.all(head => head.id != move.id) { @move = none }
}

pub fn Gesture.outline(self, reef: Reef) -> Outline? {
  move = try @move
  index = reef.heads.find_where(head => head.id == move.id) else panic("a move ends with its head")
  head = reef.heads[index]
  Outline { head: index, at: site_for(head.at + (move.to - move.from)), radius: head.radius() }
}

fn Gesture.carry_to(edit self, to: Vec2) {
  if edit @move is some(move) { move.to = to }
}

// An outline stops at the edge of the view, but one that's already beyond it can be brought back.
fn Gesture.nudge(edit self, from: Vec2, way: Vec2, lens: Lens) {
  to = site_for(from + way)
  if lens.shows(from) and not lens.shows(to) { return }
  if edit @move is some(move) { move.to += to - from }
}

fn Gesture.set_down(edit self, edit lagoon: Lagoon) {
  outline = @outline(lagoon.reef) else return
  @move = none
  lagoon.move(outline.head, outline.at)
}
