// Rock is solid to fish: how one turns aside from it, and where one goes when it's in the way.
import math { tau }
import shading { Vec2, direction }
import ../rules/rock { Rocks }
import ./body { Body, tick_seconds }
import ./floor

pub fn is_clear(rocks: Rocks, from: Vec2, to: Vec2) -> Bool {
  rocks.is_empty() or rocks.is_clear(floor.to_spot(from), floor.to_spot(to))
}

pub fn is_in(rocks: Rocks, at: Vec2) -> Bool { rocks.covers(floor.to_spot(at)) }

// If a body has just swum into rock, this takes that stroke again, turned aside by as little as
// will do. Returns whether it had to.
pub fn fend_off(edit body: Body, from: Vec2, rocks: Rocks) -> Bool {
  claim is_in(rocks, from) or is_clear(rocks, from, body.at)

  if is_clear(rocks, from, body.at) { return false }
  for turn in 2..=32 {
    heading = body.heading + F32(turn / 2 * (turn % 2 * 2 - 1)) * tau / 32
    at = from + direction(heading) * (body.speed * tick_seconds)
    if is_clear(rocks, from, at) {
      body = Body { ..body, at, heading, turning: 0 }
      return true
    }
  }

  body = Body { ..body, at: from, speed: 0 }
  true
}

// Open water is looked for in widening rings, at places that are this many meters apart.
const search_step: F32 = 0.04

// The nearest open water to a place that a new boulder covers. It's on the same side of the rock
// that was there `before`, unless none is left on that side.
pub fn way_out(from: Vec2, before: Rocks, rocks: Rocks) -> Vec2 {
  claim not is_in(rocks, result)

  // Any straight line has left the new boulder within 2 m.
  nearest_place(from, 2.1, to => not is_in(rocks, to) and is_clear(before, from, to))
    else nearest_place(from, floor.width, to => not is_in(rocks, to))
    else panic("there's too little rock to fill the lagoon")
}

fn nearest_place(from: Vec2, farthest: F32, will_do: fn(Vec2) -> Bool) -> Vec2? {
  for ring in 1..=(farthest / search_step).to_int_clamped() {
    for k in 0..ring * 6 {
      to = from + direction(F32(k) * tau / F32(ring * 6)) * (F32(ring) * search_step)
      if floor.keep_inside(to, 0) == to and will_do(to) { return to }
    }
  }

  none
}
