// Draws the fear map as a survey map draws hills: with tints, and lines of equal strain.
import gpu
import graphics { RenderPass }
import shading { Rgba, Vec2, fract, smoothstep, srgb, vec2 }
import ../chart { Chart, columns, rows, worst_strain }
import ../life/floor
import ./scene { Scene }

const lines_per_range: F32 = 4

const safe_line = srgb(0x0b6a70)
const brink_line = srgb(0xffe27a)
const risky_line = srgb(0xff8f8a)
const risky_tint = srgb(0x3a2a78)
const deadly_tint = srgb(0x261a5e)

pub fn draw(edit pass: RenderPass, scene: Scene, chart: Chart) {
  strains = gpu.Buffer.of(chart.strains)
  pass.fill_with_alpha(:premultiplied, pixel => {
    strain = strain_at(strains.items(), pixel.position_2d())
    slope = pixel.derivative(_ => strain).length() * scene.dot / scene.pixel
    ink_for(strain, max(slope, 0.0001))
  })
}

// `slope` is the change in strain across one dot, which keeps the lines the same width everywhere.
fn ink_for(strain: F32, slope: F32) -> Rgba {
  tint = risky_tint.mix(deadly_tint, smoothstep(1, worst_strain, strain)).opaque()
    * (smoothstep(0.97, 1.1, strain) * 0.4 + smoothstep(1, worst_strain, strain) * 0.26)
  from_line = (fract(strain * lines_per_range + 0.5) - 0.5).abs() / lines_per_range / slope
  line = smoothstep(1.1, 0.2, from_line) * smoothstep(0.3, 0.4, strain) * (1 - strain * 0.3)
  brink = smoothstep(2, 1, (strain - 1).abs() / slope)
  tint
    .mix((if strain < 1 { safe_line } else { risky_line }).opaque(), line)
    .mix(brink_line.opaque(), brink)
}

// Blends the nine nearest cells with a quadratic spline, so that the lines have no corners.
fn strain_at(strains: [F32], place: Vec2) -> F32 {
  at = place / floor.size * vec2(columns, rows)
  (column, row) = (at.x.to_int_clamped(0, columns - 1), at.y.to_int_clamped(0, rows - 1))
  var sum: F32 = 0
  for down in -1..=1 {
    for across in -1..=1 {
      cell = (row + down).clamp(0, rows - 1) * columns + (column + across).clamp(0, columns - 1)
      sum += strains[cell] * weight(across, fract(at.x)) * weight(down, fract(at.y))
    }
  }

  sum
}

fn weight(neighbor: Int, along: F32) -> F32 {
  match neighbor {
    -1 => (1 - along) * (1 - along) / 2
    0 => 0.5 + along * (1 - along)
    else => along * along / 2
  }
}
