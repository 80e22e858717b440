// The shark. It never catches anything: all that it does to the lagoon, it does by being seen.
import math { tau }
import random { Rng }
import shading { Vec2, direction, vec2 }
import ./body { Body, Gait }
import ./floor
import ./reef { Reef }

const cruise = Gait { speed: 2.3, slowest: 1.6, agility: 0.8, response: 0.06 }
const prowl = Gait { speed: 3.6, slowest: 2, agility: 1.5, response: 0.1 }
const chase = Gait { speed: 8, slowest: 2.4, agility: 2.4, response: 0.14 }

// It can't turn tightly, so it counts a place as reached from some way off.
const near_enough: F32 = 2.6

// The open sea lies past the mouth of the channel, beyond the sight of any fish.
const open_sea = vec2(58, 56)

// A route is a row of evenly spaced stops. The start of a very long one is forgotten.
const stop_spacing: F32 = 0.7
const most_stops = 500

// A route whose ends are this close is swum as a loop, and any other there and back.
const widest_gap: F32 = 9

pub type Orders = roam | follow | patrol | stay_away

// While it follows the viewer, `route` is the way that it has been led so far.
pub type Shark {
  pub readonly body: Body,
  pub readonly orders: Orders = :roam,
  pub readonly route: List<Vec2> = [],
  goal: Vec2,
  next_stop: Size = 0,
}

pub fn Shark.new() -> Shark {
  Shark { body: Body { at: vec2(42, 19.5), heading: 3.2, speed: cruise.speed }, goal: vec2(25, 21) }
}

pub fn Shark.lead(edit self, to: Vec2) {
  @goal = floor.keep_inside(to, 0)
  if @orders != :follow { (@orders, @route) = (:follow, [@goal]) }
  var last = @route[@route.size - 1]
  while (@goal - last).length() >= stop_spacing {
    last += (@goal - last).normalize_or_zero() * stop_spacing
    @route.push(last)
  }

  if @route.size > most_stops { @route.remove_range(0, @route.size - most_stops) }
}

// Once it's let go, it keeps swimming the way that it was led.
pub fn Shark.let_go(edit self) {
  if @orders != :follow { return }
  (@orders, @next_stop) = (:patrol, @route.size - 1)
  if (@route[0] - @goal).length() > widest_gap { @route += @route.reversed() }
}

// Starts a route from where it is, for `steer` to draw.
pub fn Shark.start_route(edit self) { @lead(@body.at) }

// Adds a step in this direction to a route that's being drawn. If there's none, it sends the shark
// a little way off, to circle there.
pub fn Shark.steer(edit self, way: Vec2) {
  if @orders == :follow { return @lead(@goal + way * 3) }
  @lead(@body.at + way * 9)
  @let_go()
}

pub fn Shark.set_free(edit self) { (@orders, @route, @goal) = (:roam, [], @body.at) }

pub fn Shark.send_away(edit self) { (@orders, @route, @goal) = (:stay_away, [], open_sea) }

// Takes up the orders and the route that it had earlier, from wherever it is now.
pub fn Shark.resume(edit self, earlier: Shark) { self = Shark { ..earlier, body: @body } }

pub fn Shark.tick(edit self, reef: Reef, edit rng: Rng) {
  if @body.is_within(near_enough, @goal) {
    match @orders {
      :roam => @goal = next_haunt(reef, edit rng)
      :patrol => {
        @next_stop = (@next_stop + 1) % @route.size
        @goal = @route[@next_stop]
      }
      :follow | :stay_away => {}
    }
  }

  @body.swim_toward(@goal, gait_for(@orders))
}

table gait_for(orders: Orders) -> Gait {
  :roam                 => cruise
  :patrol or :stay_away => prowl
  :follow               => chase
}

// Left to itself, it passes close by a coral head about half of the time.
fn next_haunt(reef: Reef, edit rng: Rng) -> Vec2 {
  (across, down) = rng.float32_pair()
  if reef.heads.is_empty() or rng.chance(0.5) {
    return floor.keep_inside(vec2(across, down) * floor.size, 5)
  }

  floor.keep_inside(reef.heads[rng.below(reef.heads.size)].at + direction(across * tau) * 5, 3)
}
