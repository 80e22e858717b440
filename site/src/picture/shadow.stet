// The shark swims above the picture, so all that the viewer sees of it is its shadow.
import shading { Vec2, direction, mix, sin, smoothstep, vec2 }
import ../life/body { Body }
import ./scene { share_along }

// From the middle of the shark to its nose, in meters.
const reach: F32 = 3.1

// How much of the sun the shark hides from this place, from 0 to 1.
pub fn darkness_at(place: Vec2, shark: Body) -> F32 {
  if (place - shark.at).length() > reach * 1.6 { return 0 }
  at = unbend((place - shark.at).rotate(direction(-shark.heading)) / reach, shark)

  // The tail is higher in the water, so its shadow is softer.
  blur = mix(0.022, 0.04, smoothstep(0.3, -1, at.x))
  smoothstep(blur, -blur, outline(at))
}

// The spine curves into a turn, and a slow wave runs down it to the tail.
fn unbend(at: Vec2, shark: Body) -> Vec2 {
  aft = 0.35 - at.x
  sweep = sin(shark.stroke * 0.2 + at.x * 2.3) * 0.085
  vec2(at.x, at.y - aft * aft * (sweep + shark.turning * 0.11))
}

// About the distance to the shark's outline, where x runs from -1 at its tail to 1 at its nose.
fn outline(at: Vec2) -> F32 {
  side = vec2(at.x, at.y.abs())
  taper = 0.16 + smoothstep(-0.95, 0.35, at.x) * 0.84
  trunk = (vec2((at.x - 0.05) / 0.95, at.y / (0.175 * taper)).length() - 1) * 0.175 * taper
  pectoral = min(
    fin(side, vec2(0.42, 0.1), vec2(0.27, 0.36), 0.115, 0.055),
    fin(side, vec2(0.27, 0.36), vec2(0.09, 0.53), 0.055, 0.005),
  )
  pelvic = fin(side, vec2(-0.2, 0.06), vec2(-0.37, 0.2), 0.055, 0.005)

  // The sun is a little to one side, so the upright tail's two lobes show.
  tail = min(
    fin(at, vec2(-0.74, 0), vec2(-1.16, 0.19), 0.055, 0.008),
    fin(at, vec2(-0.76, 0), vec2(-0.96, -0.17), 0.05, 0.005),
  )
  min(min(trunk, pectoral), min(pelvic, tail))
}

fn fin(at: Vec2, root: Vec2, tip: Vec2, root_radius: F32, tip_radius: F32) -> F32 {
  along = share_along(at, root, tip)
  (at - root.mix(tip, along)).length() - mix(root_radius, tip_radius, along)
}
