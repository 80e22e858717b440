// Turns the pointer's events into the toy's input. It tells a tap from a drag or a pinch, and
// leaves what each tool does with them to gesture.stet.
import shading { Vec2, vec2 }
import extra/gestures
import ../gesture { Pull, Tool }
import ../toy { Input }

const main_button = 0
const right_button = 2

const double_click_ms = 500.0

// A press keeps the tool that was on as it began. Fingers never lift quite together, so a pinch
// goes on panning until the last of them has.
type Grip = idle | pressing(id: Int, tool: Tool, from: Vec2) | dragging(Tool) | panning

// The position is in the window's pixels, and the time in milliseconds.
data Click { x: F64, y: F64, time: F64 }

// A finger lands less exactly than a mouse does.
fn Click.is_repeated_by(self, press: PointerEvent) -> Bool {
  reach = if press.touch or press.pen { 24.0 } else { 8.0 }
  press.time_stamp - @time < double_click_ms
    and (press.client_x - @x).hypot(press.client_y - @y) <= reach
}

pub type Hand {
  pointers: gestures.Pointers = gestures.Pointers.new(),
  grip: Grip = :idle,
  panel_click: Click? = none,
  is_stray: Bool = false,  // The press repeats that click, so it may be a drag but never a tap.
}

pub fn Hand.new() -> Hand { Hand {} }

// A click on a panel may close it, and leave the lagoon under the rest of a double click.
pub fn Hand.click_panel(edit self, event: PointerEvent) {
  @panel_click = Click { x: event.client_x, y: event.client_y, time: event.time_stamp }
}

// Fingers never land quite together, so a second finger takes back whatever the first has begun.
pub fn Hand.press(edit self, event: PointerEvent, tool: Tool) -> List<Input> {
  if event.button != main_button and event.button != right_button { return [] }
  @pointers.press(event)
  @is_stray = @panel_click is some(click) and click.is_repeated_by(event)
  is_pinch = @pointers.count() > 1
  has_begun = @grip is :pressing(_, _, _) | :dragging(_)
  @grip = if is_pinch or event.button == right_button {
    :panning
  } else {
    :pressing(event.id, tool, point_of(event))
  }

  if is_pinch and has_begun { [:take_back] } else { [] }
}

pub fn Hand.move(edit self, event: PointerEvent) -> List<Input> {
  motion = @pointers.move(event) else return @slight_pull(event)
  to = share_of(event, motion.x, motion.y)
  match copy @grip {
    :pressing(_, tool, _) => {
      @grip = :dragging(tool)
      from = share_of(event, motion.x - motion.dx, motion.y - motion.dy)
      [:pull(Pull { tool, from, to }), :drag(tool, to)]
    }
    :dragging(tool) => [:drag(tool, to)]
    :panning => [pinch(event, motion)]
    :idle => []
  }
}

fn Hand.slight_pull(self, event: PointerEvent) -> List<Input> {
  if @grip is :pressing(id, tool, from) and id == event.id and not @is_stray {
    [:pull(Pull { tool, from, to: point_of(event), is_slight: true })]
  } else {
    []
  }
}

// A tap is for the tool that's on as it ends.
pub fn Hand.lift(edit self, event: PointerEvent, tool: Tool) -> List<Input> {
  is_tap = @pointers.lift(event) and not @is_stray and @grip is :pressing(_, _, _)
  inputs: List<Input> = if is_tap {
    @slight_pull(event) + [:tap(tool, point_of(event))]
  } else {
    [:let_go]
  }

  if @pointers.count() == 0 { @grip = :idle }
  inputs
}

pub fn Hand.cancel(edit self, event: PointerEvent) -> List<Input> {
  @pointers.cancel(event)
  inputs: List<Input> = match @grip {
    :pressing(_, _, _) => [:take_back]
    :dragging(tool) => [:put_away(tool), :let_go]
    :idle | :panning => [:let_go]
  }

  if @pointers.count() == 0 { @grip = :idle }
  inputs
}

pub fn pinch(event: PointerEvent, motion: gestures.Motion) -> Input {
  (point, shift) = (share_of(event, motion.x, motion.y), share_of(event, motion.dx, motion.dy))
  :pinch(point, shift, F32(motion.scale))
}

fn point_of(event: PointerEvent) -> Vec2 { share_of(event, event.x, event.y) }

// Turns pixels into shares of the canvas's width and height.
fn share_of(event: PointerEvent, x: F64, y: F64) -> Vec2 {
  vec2(F32(x / max(event.width, 1)), F32(y / max(event.height, 1)))
}
