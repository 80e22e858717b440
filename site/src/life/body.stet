// How anything that swims moves: it turns toward a goal, and speeds up or slows down smoothly.
import math { tau }
import shading { Vec2, clamp, direction, modulo }

pub const ticks_per_second = 30
pub const tick_seconds: F32 = 1.0 / 30.0

// `turning` is in radians a second, and `stroke` is how far the tail is through its beat.
pub data Body { at: Vec2, heading: F32, speed: F32 = 0, turning: F32 = 0, stroke: F32 = 0 }

// A way of swimming. `agility` is the fastest that it turns, and `response` is how much of a change
// of speed or course takes effect in one tick.
pub data Gait { speed: F32, slowest: F32 = 0.3, agility: F32, response: F32 }

// A swimmer slows down to turn, so that it doesn't circle a goal that's close beside it.
pub fn Body.swim_toward(edit self, goal: Vec2, gait: Gait) {
  way = goal - @at
  forward = direction(@heading)
  off_course = forward.cross(way).atan2(forward.dot(way))
  @turning += (clamp(off_course, -1, 1) * gait.agility - @turning) * min(gait.response * 2, 1)
  wanted_speed = min(gait.speed, way.length() * 5) / (1 + off_course * off_course * 0.6)
  @speed += (max(wanted_speed, gait.slowest) - @speed) * gait.response
  @advance()
}

pub fn Body.coast(edit self) {
  @turning *= 0.8
  @speed *= 0.8
  @advance()
}

// Eases to a stop at a place, and turns to face this way.
pub fn Body.settle(edit self, at: Vec2, facing: F32) {
  @at = @at.mix(at, 0.25)
  @turning = (modulo(facing - @heading + tau / 2, tau) - tau / 2) * 5
  @speed = 0
  @advance()
}

fn Body.advance(edit self) {
  @heading = modulo(@heading + @turning * tick_seconds, tau)
  @at += direction(@heading) * (@speed * tick_seconds)
  @stroke = modulo(@stroke + @beat() * tick_seconds, tau * 60)
}

fn Body.beat(self) -> F32 { 5 + @speed * 5 }

pub fn Body.is_within(self, meters: F32, of: Vec2) -> Bool {
  (@at - of).length_squared() < meters * meters
}

// Where it was a moment ago. Frames fall between ticks, and this keeps their motion smooth.
pub fn Body.earlier(self, seconds: F32) -> Body {
  Body {
    ..self,
    at: @at - direction(@heading) * (@speed * seconds),
    heading: @heading - @turning * seconds,
    stroke: @stroke - @beat() * seconds,
  }
}
