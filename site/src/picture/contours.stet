// Draws the fear map as a survey map draws hills: with tints, and lines of equal strain.
import gpu
import graphics { RenderPass }
import shading { Rgba, Vec2, fract, smoothstep, srgb, transparent, vec2 }
import ../chart { Chart, columns, rows, worst_strain }
import ../life/floor
import ./scene { Scene, shade }

const lines_per_range: F32 = 4

const safe_line = srgb(0x0b6a70)
const brink_line = srgb(0xffd24a)
const risky_line = srgb(0xff8f8a)
const risky_tint = srgb(0x3a2a78)
const deadly_tint = srgb(0x261a5e)

// Unless the whole map is wanted, this draws only the line at the brink.
pub fn draw(edit pass: RenderPass, scene: Scene, chart: Chart, is_whole: Bool) {
  strains = gpu.Buffer.of(chart.strains)
  pass.fill_with_alpha(:premultiplied, pixel => {
    strain = strain_at(strains.items(), pixel.position_2d())
    slope = max(pixel.derivative(_ => strain).length() * scene.dot / scene.pixel, 0.0001)
    relief = if is_whole { relief_for(strain, slope) } else { transparent }
    from_brink = (strain - 1).abs() / slope
    rimmed = relief.mix(shade.opaque(), smoothstep(3, 1.8, from_brink) * 0.55)
    rimmed.mix(brink_line.opaque(), smoothstep(1.8, 0.9, from_brink))
  })
}

// `slope` is the change in strain across one dot, which keeps the lines the same width everywhere.
fn relief_for(strain: F32, slope: F32) -> Rgba {
  tint = risky_tint.mix(deadly_tint, smoothstep(1, worst_strain, strain)).opaque()
    * (smoothstep(0.97, 1.1, strain) * 0.4 + smoothstep(1, worst_strain, strain) * 0.26)
  from_line = (fract(strain * lines_per_range + 0.5) - 0.5).abs() / lines_per_range / slope
  line = smoothstep(1.1, 0.2, from_line) * smoothstep(0.3, 0.4, strain) * (1 - strain * 0.3)
  tint.mix((if strain < 1 { safe_line } else { risky_line }).opaque(), line)
}

// Blends the nine nearest cells with a quadratic spline, so that the lines have no corners.
fn strain_at(strains: [F32], place: Vec2) -> F32 {
  at = place / floor.size * vec2(columns, rows)
  (column, row) = (at.x.to_int_clamped(0, columns - 1), at.y.to_int_clamped(0, rows - 1))
  var sum: F32 = 0
  for down in -1..=1 {
    for across in -1..=1 {
      cell = (row + down).clamp(0, rows - 1) * columns + (column + across).clamp(0, columns - 1)
      sum += strains[cell] * weight(across, fract(at.x)) * weight(down, fract(at.y))
    }
  }

  sum
}

fn weight(neighbor: Int, along: F32) -> F32 {
  match neighbor {
    -1 => (1 - along) * (1 - along) / 2
    0 => 0.5 + along * (1 - along)
    else => along * along / 2
  }
}
