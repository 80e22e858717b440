// Places as the rules measure them, in whole numbers.

// Ten kilometers is far beyond the lagoon, and near enough that no sum on places can overflow.
pub const farthest = 1_000_000
pub type Coordinate = Int where -farthest <= it <= farthest

// A place on the sea floor, in centimeters.
pub data Spot { x: Coordinate, y: Coordinate }

pub fn Spot.distance_to(self, other: Spot) -> Size {
  (across, down) = (F64(@x) - F64(other.x), F64(@y) - F64(other.y))
  (across * across + down * down).sqrt().to_int_clamped(0, farthest)
}
