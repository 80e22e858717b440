// The lagoon in the viewer's hands: the input that it takes, what a tap does, and how its time
// passes. What a drag or the arrows do is in gesture.stet.
import shading { Vec2 }
import ./chart { Chart }
import ./gesture { Gesture, Outline, Pull, Tool, head_to_lift, shark_in_view }
import ./life/body { tick_seconds }
import ./life/fish { Fish }
import ./life/lagoon { Lagoon }
import ./life/layouts { Layout }
import ./picture/lens { Lens }

pub table Pace | speed: F32 {
  paused       | 0
  live_action  | 1
  time_lapse   | 6
}

// Points run from (0, 0) to (1, 1) across the window.
pub type Input =
  | pull(Pull)
  | drag(Tool, Vec2)  // This follows a pull that isn't slight, and has its tool.
  | tap(Tool, Vec2)
  | let_go
  | take_back  // What the pointer has begun wasn't meant.
  | put_away(Tool)
  | steer(Vec2)
  | start_or_end(Tool)
  | tap_shark(Tool)
  | set_free
  | send_away
  | stop_watching
  | arrange(Layout)
  | pinch(point: Vec2, shift: Vec2, scale: F32)

// The ring that spreads over the water from the latest tap.
pub data Splash { at: Vec2 = Vec2.zero(), time: F32 = -100 }

pub type Toy {
  pub readonly lagoon: Lagoon,
  pub lens: Lens = Lens(),
  pub readonly chart: Chart? = none,
  pub readonly shows_map: Bool = false,
  watched_id: Size? = none,
  gesture: Gesture = Gesture(),
  pub readonly splash: Splash = Splash {},
  // The seconds that the waves have rolled for. They ignore a time-lapse.
  pub readonly time: F64 = 0,
  pub readonly lag: F32 = 0,  // How many seconds the lagoon is ahead of the picture.
}

pub fn Toy.new(take lagoon: Lagoon) -> Toy { Toy { lagoon } }

pub fn Toy.apply(edit self, input: Input) {
  // Panning and zooming change only the view.
  claim if input is :pinch(_, _, _) { identical(self, Toy { ..old self, lens: @lens }) }

  match input {
    :pull(pull) => @gesture.pull(pull, @lens, edit @lagoon)
    :drag(tool, point) => @gesture.drag_to(tool, point, @lens, edit @lagoon)
    // A slight pull may have been enough to pick up a head, and then it's no tap.
    :tap(tool, point) if not @gesture.is_carrying() => @tap(tool, @lens.place_under(point))
    :tap(_, _) | :let_go => @gesture.let_go(edit @lagoon)
    :take_back => @gesture.take_back(edit @lagoon)
    :put_away(tool) => @gesture.put_away(tool)
    :steer(way) => @gesture.steer(@lens.turn(way), @lens, edit @lagoon)
    :start_or_end(tool) => @gesture.start_or_end(tool, @lens, edit @lagoon)
    :tap_shark(tool) => @tap(tool, shark_in_view(@lens, @lagoon))
    :set_free => {
      @gesture.forget_earlier_orders()
      @lagoon.shark.set_free()
    }
    :send_away => {
      @gesture.forget_earlier_orders()
      @lagoon.shark.send_away()
    }
    :arrange(layout) => {
      @gesture.put_away(:rock)
      @lagoon.arrange(layout)
      @gesture.forget_lifted_head(@lagoon.reef)
    }
    :stop_watching => @watch(none)
    :pinch(point, shift, scale) => @lens.pinch(point, shift, scale)
  }
}

fn Toy.tap(edit self, tool: Tool, at: Vec2) {
  match (tool, @lagoon.reef.head_at(at)) {
    (:plant, none) => @lagoon.plant(at, :small)
    (:plant, some(head)) => @lagoon.enlarge(head)
    (:lift, _) => match head_to_lift(at, @lagoon) {
      some(head) => {
        @lagoon.lift(head)
        @gesture.forget_lifted_head(@lagoon.reef)
      }
      none => @lagoon.lift_rock(@lagoon.rock_near(at, 1.7) else return)
    }
    (:rock, _) => @lagoon.set_boulder(at, @lagoon.new_piece())
    (:watch, _) => return @watch(@lagoon.fish_near(at, 4))
  }

  @splash = Splash { at, time: F32(@time) }
}

pub fn Toy.outline(self) -> Outline? { @gesture.outline(@lagoon.reef) }

// The chart starts afresh, since the last one was of another fish's fears.
fn Toy.watch(edit self, id: Size?) { (@watched_id, @chart) = (id, none) }

// It's none once that fish has left the lagoon.
pub fn Toy.watched(self) -> Fish? { @lagoon.find_fish(try @watched_id) }

// Call this once a frame. There's a chart only while there's a map to show, or a fish's range.
pub fn Toy.survey(edit self, shows_map: Bool) {
  @shows_map = shows_map
  subject = @watched()?.mind
  if not shows_map and subject is none {
    @chart = none
  } else if edit @chart is some(shown) {
    shown.update(@lagoon, subject)
  } else {
    @chart = Chart(@lagoon, subject)
  }
}

// A hidden tab gets no frames, and a slow one can't catch up, so a long gap counts as a short one.
const longest_frame: F32 = 0.11

pub fn Toy.advance(edit self, gap: F32, pace: Pace) {
  if pace == :paused { return }
  seconds = gap.clamp(0, longest_frame)
  @time += seconds
  @lag -= seconds * pace.speed
  while @lag < 0 {
    @lagoon.tick()
    @lag += tick_seconds
  }
}
