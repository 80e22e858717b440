// A small texture of the whole floor, which is how the shaders learn what's where.
import gpu
import graphics { Frame, Texture }
import shading { Vec2, noise, rgb, transparent, vec2 }
import ../life/floor
import ../rules/meadow { Meadow, columns, rows, tallest }

// Each runs from 0 to 1. `grass` is its height, and `shoal` is high where the flats are shallowest.
pub data Ground { grass: F32, murk: F32, shoal: F32 }

pub fn ground_at(survey: Texture, at: Vec2) -> Ground {
  texel = survey.sample(at / floor.size)
  Ground { grass: texel.r, murk: texel.g, shoal: texel.b }
}

pub fn survey_of(edit frame: Frame, grass: Meadow) -> Texture {
  grams = gpu.Buffer.of(grass.cells.map(cell => F32(cell)))
  frame.render_to_texture(columns, rows, transparent, (edit pass) => pass.fill(pixel => {
    at = pixel.uv * floor.size
    height = smoothed(grams.items(), pixel.column(), pixel.row()) / tallest
    rgb(height, floor.murk_at(at), mottle(at * 0.16))
  }))
}

// A weighted mean of a cell and its neighbors, which hides the corners of the grid.
fn smoothed(grams: [F32], column: Size, row: Size) -> F32 {
  var sum: F32 = 0
  for down in -1..=1 {
    for across in -1..=1 {
      cell = (row + down).clamp(0, rows - 1) * columns + (column + across).clamp(0, columns - 1)
      sum += grams[cell] * F32((2 - across.abs()) * (2 - down.abs()))
    }
  }

  sum / 16
}

// Noise at three scales, from 0 to 1. Each is turned, which hides the grid that it's made on.
fn mottle(at: Vec2) -> F32 {
  noise(at) * 0.55
    + noise(at.rotate(vec2(1.7, 1.3))) * 0.3
    + noise(at.rotate(vec2(1.9, -4.3))) * 0.15
}
