// The turn of the day. Darkness is one more thing that a hunter can hide in.
import shading { smoothstep }
import ./body { ticks_per_second }

pub const ticks_per_day = 300 * ticks_per_second

// How far through the day it is, from 0 at sunrise to 1 at the next.
fn hour_of(ticks: Size) -> F32 { F32(ticks % ticks_per_day) / ticks_per_day }

const dusk_starts: F32 = 0.72
const night_starts: F32 = 0.8
const dawn_starts: F32 = 0.94

pub type Phase = day | dusk | night | dawn

pub fn phase_at(ticks: Size) -> Phase {
  hour = hour_of(ticks)
  if hour < dusk_starts { return :day }
  if hour < night_starts { return :dusk }
  if hour < dawn_starts { :night } else { :dawn }
}

// From 0 by day to 1 at night, which is about a fifth of the time.
pub fn gloom_at(ticks: Size) -> F32 {
  smoothstep(dusk_starts, night_starts, hour_of(ticks)) * smoothstep(1, dawn_starts, hour_of(ticks))
}

// How low and golden the sun is, from 0 to 1. It peaks just before dusk and at sunrise.
pub fn gold_at(ticks: Size) -> F32 {
  hour = hour_of(ticks)
  smoothstep(0.09, 0, hour) + smoothstep(0.58, 0.72, hour)
}
