// Which part of the lagoon the window shows.
import shading { Camera2d, Vec2, vec2 }
import ../life/floor

const closest_zoom: F32 = 5

// `window` is the window's size, in any unit.
pub type Lens { window: Vec2 = floor.size, center: Vec2 = floor.size / 2, zoom: F32 = 1 }

pub fn Lens.new() -> Lens { Lens {} }

pub fn Lens.resize(edit self, window: Vec2) { @window = window.max(vec2(1, 1)) }

// A tall window shows the lagoon on its side, so that nearly all of it still fits.
pub fn Lens.is_sideways(self) -> Bool { @window.y > @window.x }

// Swaps a pair of the window's measures into the lagoon's order, or back.
pub fn Lens.turn(self, pair: Vec2) -> Vec2 {
  if @is_sideways() { vec2(pair.y, pair.x) } else { pair }
}

// The lagoon always fills the window, so at least a little of it is cut off on two sides.
pub fn Lens.camera(self) -> Camera2d {
  shape = @turn(@window)
  size = shape * min(floor.width / shape.x, floor.height / shape.y) / @zoom
  Camera2d { top_left: (@center - size / 2).min(floor.size - size).max(Vec2.zero()), size }
}

// The place under a point of the window, which runs from (0, 0) to (1, 1).
pub fn Lens.place_under(self, point: Vec2) -> Vec2 {
  camera = @camera()
  camera.top_left + @turn(point) * camera.size
}

pub fn Lens.shows(self, place: Vec2) -> Bool {
  (first, last) = (@place_under(vec2(0, 0)), @place_under(vec2(1, 1)))
  first.x <= place.x <= last.x and first.y <= place.y <= last.y
}

// Zooms by `scale`, and brings to `point` whatever was `shift` short of it, unless an edge is in
// the way.
pub fn Lens.pinch(edit self, point: Vec2, shift: Vec2, scale: F32) {
  held = @place_under(point - shift)
  @zoom = (@zoom * scale).clamp(1, closest_zoom)
  @center = held + (vec2(0.5, 0.5) - @turn(point)) * @camera().size
}
