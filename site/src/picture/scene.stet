// What every shader needs to know about the frame that it's drawing.
import shading { Camera2d, Rgb, Vec2, noise, rgb, saturate, sin, smoothstep, srgb, vec2 }
import ../life/body { Body }
import ../toy { Splash }

// The color of a shadow.
pub const shade = srgb(0x042430)

// The color of the plankton that light up at night when they're stirred.
pub const sparkle = rgb(0.25, 1.5, 1.7)

pub data Scene {
  camera: Camera2d,
  pixel: F32,     // The width of one pixel, in meters.
  dot: F32,       // The same for a pixel of an ordinary screen, which sets the size of marks.
  time: F32,      // The seconds that the waves have been rolling for.
  lag: F32,       // How many seconds before the latest tick this frame falls.
  gloom: F32,     // From 0 by day to 1 at night.
  sunlight: Rgb,  // Or moonlight.
  shark: Body,
  splash: Splash,
  shadow: Vec2 = vec2(0.42, 0.56),  // Where the shadow falls of something that's a meter up.
}

// How much of a pixel a shape covers, from the distance to its outline, which is negative inside.
pub fn Scene.coverage(self, distance: F32) -> F32 {
  smoothstep(@pixel * 0.7, @pixel * -0.7, distance)
}

// The swell that rolls across the lagoon, from about -1 in a trough to 1 on a crest.
pub fn Scene.swell(self, at: Vec2) -> F32 {
  sin(at.dot(vec2(0.62, 0.34)) - @time * 1.1 + noise(at * 0.13) * 7)
    * (0.4 + noise(at * 0.07 + @time * 0.05) * 0.8)
}

// How far along a line its nearest point to `at` is, from 0 at its start to 1 at its end.
pub fn share_along(at: Vec2, start: Vec2, end: Vec2) -> F32 {
  saturate((at - start).dot(end - start) / max((end - start).length_squared(), 0.000001))
}
