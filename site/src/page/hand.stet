// Turns the pointer's events into the toy's input.
import shading { Vec2, vec2 }
import extra/gestures
import ../toy { Input, Tool }

const main_button = 0
const right_button = 2

const double_click_ms = 500.0

// What moving the pointer does. Fingers never lift quite together, so a pinch goes on panning until
// the last of them has. Only the toy knows whether `carry` has hold of a head, or leads the shark,
// and whether `about_to_carry` has already slipped far enough to pick one up.
type Grip = idle | lead | about_to_lay | lay | about_to_carry(id: Int, from: Vec2) | carry | pan

// The position is in the window's pixels, and the time in milliseconds.
data Click { x: F64, y: F64, time: F64 }

// A finger lands less exactly than a mouse does.
fn Click.is_repeated_by(self, press: PointerEvent) -> Bool {
  reach = if press.touch or press.pen { 24.0 } else { 8.0 }
  press.time_stamp - @time < double_click_ms
    and (press.client_x - @x).hypot(press.client_y - @y) <= reach
}

pub type Hand {
  pointers: gestures.Pointers = gestures.Pointers.new(),
  grip: Grip = :idle,
  panel_click: Click? = none,
  is_stray: Bool = false,  // The press repeats that click, so it may be a drag but never a tap.
}

pub fn Hand.new() -> Hand { Hand {} }

// A click on a panel may close it, and leave the lagoon under the rest of a double click.
pub fn Hand.click_panel(edit self, event: PointerEvent) {
  @panel_click = Click { x: event.client_x, y: event.client_y, time: event.time_stamp }
}

// Fingers never land quite together, so a second finger takes back whatever the first has begun.
pub fn Hand.press(edit self, event: PointerEvent, tool: Tool) -> List<Input> {
  if event.button != main_button and event.button != right_button { return [] }
  @pointers.press(event)
  @is_stray = @panel_click is some(click) and click.is_repeated_by(event)
  is_pinch = @pointers.count() > 1
  undoing: List<Input> = match @grip {
    :lay if is_pinch => [:take_back_ridge]
    :lead | :about_to_carry(_, _) | :carry if is_pinch => [:take_back]
    else => []
  }

  @grip = if is_pinch or event.button == right_button {
    :pan
  } else if tool == :rock {
    :about_to_lay
  } else if tool == :lift {
    :about_to_carry(event.id, point_of(event))
  } else {
    :lead
  }

  undoing
}

pub fn Hand.move(edit self, event: PointerEvent) -> List<Input> {
  motion = @pointers.move(event) else return @slip(event)
  from = share_of(event, motion.x - motion.dx, motion.y - motion.dy)
  to = share_of(event, motion.x, motion.y)
  match @grip {
    :lead | :carry => [:drag(to)]
    :about_to_lay => {
      @grip = :lay
      [:start_ridge(from), :extend_ridge(to)]
    }
    :lay => [:extend_ridge(to)]
    :about_to_carry(_, _) => {
      @grip = :carry
      [:pick_up(from), :drag(to)]
    }
    :pan => [pinch(event, motion)]
    :idle => []
  }
}

fn Hand.slip(self, event: PointerEvent) -> List<Input> {
  if @grip is :about_to_carry(id, from) and id == event.id and not @is_stray {
    [:slip(from, point_of(event))]
  } else {
    []
  }
}

pub fn Hand.lift(edit self, event: PointerEvent, tool: Tool) -> List<Input> {
  is_tap = @pointers.lift(event) and not @is_stray
  inputs: List<Input> = match @grip {
    :about_to_carry(_, _) if is_tap => @slip(event) + [:end_slip(tool, point_of(event))]
    :lead | :about_to_lay if is_tap => [:tap(tool, point_of(event))]
    else => [@let_go()]
  }

  if @pointers.count() == 0 { @grip = :idle }
  inputs
}

pub fn Hand.cancel(edit self, event: PointerEvent) -> List<Input> {
  @pointers.cancel(event)
  inputs: List<Input> = match @grip {
    :about_to_carry(_, _) => [:take_back, :let_go]
    :carry => [:put_back, :let_go]
    else => [@let_go()]
  }

  if @pointers.count() == 0 { @grip = :idle }
  inputs
}

fn Hand.let_go(self) -> Input {
  if @grip == :lay { :end_ridge } else { :let_go }
}

pub fn pinch(event: PointerEvent, motion: gestures.Motion) -> Input {
  (point, shift) = (share_of(event, motion.x, motion.y), share_of(event, motion.dx, motion.dy))
  :pinch(point, shift, F32(motion.scale))
}

fn point_of(event: PointerEvent) -> Vec2 { share_of(event, event.x, event.y) }

// Turns pixels into shares of the canvas's width and height.
fn share_of(event: PointerEvent, x: F64, y: F64) -> Vec2 {
  vec2(F32(x / max(event.width, 1)), F32(y / max(event.height, 1)))
}
