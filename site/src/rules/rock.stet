// The boulders: which places they cover, which straight lines they cut, and where a hunter could
// lurk beside them. Lengths are in centimeters.
import ./mood { Level, utmost }
import ./spots { Spot }

pub const most_boulders = 200
pub const boulder_radius = 100

// A hunter could lurk this far from a boulder's side.
const ambush_reach = 200

// The boulders of one `piece` were laid together, and are lifted together.
pub data Boulder { at: Spot, piece: Size }

fn Boulder.covers(self, spot: Spot) -> Bool {
  (across, down) = (@at.x - spot.x, @at.y - spot.y)
  across * across + down * down < boulder_radius * boulder_radius
}

// Whether it covers any part of a straight line.
fn Boulder.blocks(self, from: Spot, to: Spot) -> Bool {
  if @at.x <= min(from.x, to.x) - boulder_radius
      or @at.x >= max(from.x, to.x) + boulder_radius
      or @at.y <= min(from.y, to.y) - boulder_radius
      or @at.y >= max(from.y, to.y) + boulder_radius {
    return false
  }

  if @covers(from) or @covers(to) { return true }

  // `ahead` and `aside` say where its middle is, and are both multiplied by the line's length.
  (across, down) = (to.x - from.x, to.y - from.y)
  ahead = (@at.x - from.x) * across + (@at.y - from.y) * down
  aside = (@at.x - from.x) * down - (@at.y - from.y) * across
  length_squared = across * across + down * down
  0 < ahead < length_squared
    and F64(aside) * F64(aside) < F64(boulder_radius * boulder_radius * length_squared)
}

pub type TooMuchRock {}

pub type Rocks { pub readonly boulders: List<Boulder> = [] }
  claim @boulders.size <= most_boulders
  // They're in order from left to right, so that a search can skip most of them.
  claim every later in 0..@boulders.size {
    every earlier in 0..later { @boulders[earlier].at.x <= @boulders[later].at.x }
  }

pub fn Rocks.new() -> Rocks { Rocks {} }

// The busiest loops ask this first, so that a lagoon with no rock pays nothing for it.
pub fn Rocks.is_empty(self) -> Bool { @boulders.is_empty() }

pub fn Rocks.set(edit self, boulder: Boulder) {
  claim fails == (old @boulders.size == most_boulders)
  claim if fails {
    identical(self, old self)
  } else {
    is_permutation(@boulders, old @boulders + [boulder])
  }

  if @boulders.size >= most_boulders { fail TooMuchRock {} }
  @boulders.insert(@count_left_of(boulder.at.x), boulder)
}

pub fn Rocks.lift(edit self, piece: Size) {
  claim @boulders == (old @boulders).filter(boulder => boulder.piece != piece)

  @boulders.retain(boulder => boulder.piece != piece)
}

fn Rocks.count_left_of(self, x: Int) -> Size {
  @boulders.partition_point(boulder => boulder.at.x < x)
}

// Whether a straight line is clear of rock, from end to end.
pub fn Rocks.is_clear(self, from: Spot, to: Spot) -> Bool {
  claim result == @boulders.all(boulder => not boulder.blocks(from, to))
  claim if result {
    @boulders.all(boulder => not boulder.covers(from) and not boulder.covers(to))
  }

  if @is_empty() { return true }
  for index in @count_left_of(min(from.x, to.x) - boulder_radius)..@boulders.size {
    boulder = @boulders[index]
    if boulder.at.x >= max(from.x, to.x) + boulder_radius { break }
    if boulder.blocks(from, to) { return false }
  }

  true
}

pub fn Rocks.covers(self, spot: Spot) -> Bool {
  claim result == @boulders.any(boulder => boulder.covers(spot))

  not @is_clear(spot, spot)
}

// How well a hunter could hide here. Only the nearest boulder counts, so a straight ridge has a
// straight fringe.
pub fn Rocks.lurking_at(self, spot: Spot) -> Level {
  claim @boulders.all(boulder => boulder.lurking_at(spot) <= result)
  claim result == 0 or @boulders.any(boulder => boulder.lurking_at(spot) == result)

  reach = boulder_radius + ambush_reach
  var most: Level = 0
  for index in @count_left_of(spot.x - reach)..@boulders.size {
    boulder = @boulders[index]
    if boulder.at.x >= spot.x + reach { break }
    most = max(most, boulder.lurking_at(spot))
  }

  most
}

// It's at its utmost by the boulder's side, and falls to nothing at the end of an ambush's reach.
fn Boulder.lurking_at(self, spot: Spot) -> Level {
  (across, down) = (@at.x - spot.x, @at.y - spot.y)
  reach = boulder_radius + ambush_reach
  nearness = reach * reach - across * across - down * down
  if nearness <= 0 { return 0 }
  min(nearness * utmost / (reach * reach - boulder_radius * boulder_radius), utmost)
}

pub spec fn Rocks.includes(self, fewer: Rocks) -> Bool {
  fewer.boulders.all(boulder => @boulders.has(boulder))
}
