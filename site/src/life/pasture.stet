// Lays the meadow's cells over the sea floor, and says how the grass grows and is cropped.
import shading { Vec2, vec2 }
import ../rules/meadow { Cell, Grams, Meadow, cell_count, columns, rows, tallest }
import ../rules/rock { Rocks }
import ./floor
import ./solid

const cells_per_meter: F32 = columns / floor.width

// Each cell grows once in this many ticks, and they take turns so that every tick costs the same.
const ticks_per_growth = 30

const bite_radius: F32 = 0.6
const deepest_bite: F32 = 105

// Whether each cell that's under rock holds the same grass in both meadows.
pub spec fn is_same_under(rocks: Rocks, grass: Meadow, before: Meadow) -> Bool {
  every cell in 0..cell_count {
    grass.cells[cell] == before.cells[cell] or not solid.is_in(rocks, center_of(cell))
  }
}

// Stubble recovers slowly and long leaves quickly, which keeps a halo's edge sharp. Grass that's
// under rock stays as it is.
pub fn grow(edit grass: Meadow, tick: Size, rocks: Rocks) {
  claim grass.eaten == old grass.eaten
  claim is_same_under(rocks, grass, old grass)

  for cell in tick % ticks_per_growth..cell_count by ticks_per_growth {
    if not rocks.is_empty() and solid.is_in(rocks, center_of(cell)) { continue }
    grass.grow(cell, 3 + grass.cells[cell] / 28)
  }
}

// The small round of cells that a mouth at this place can reach.
pub fn cells_in_reach(at: Vec2) -> List<Cell> {
  (column, row) = (column_at(at), row_at(at))
  var cells = List<Cell>()
  for y in max(row - 2, 0)..min(row + 3, rows) {
    for x in max(column - 2, 0)..min(column + 3, columns) {
      if depth_of_bite(at, y * columns + x) > 0 { cells.push(y * columns + x) }
    }
  }

  cells
}

// A bite is deepest at the mouth, and tapers to nothing at its rim.
fn depth_of_bite(at: Vec2, cell: Cell) -> Grams {
  depth = 1 - (center_of(cell) - at).length_squared() / (bite_radius * bite_radius)
  (depth * deepest_bite).to_int_clamped(0, tallest)
}

// Crops these cells with a mouth at this place, and returns the grams that were eaten.
pub fn crop(edit grass: Meadow, at: Vec2, cells: [Cell]) -> Size {
  claim grass.eaten == old grass.eaten + result and grass.grown == old grass.grown
  claim every cell in 0..cell_count {
    grass.cells[cell] == (old grass).cells[cell] or cells.has(cell)
  }

  var eaten: Size = 0
  for cell in cells { eaten += grass.bite(cell, depth_of_bite(at, cell)) }
  eaten
}

// From 0 for bare sand to 1 for full growth. Past an edge, it's the nearest grass inside.
pub fn height_at(grass: Meadow, at: Vec2) -> F32 { F32(grass.cells[cell_at(at)]) / tallest }

pub fn center_of(cell: Cell) -> Vec2 {
  (vec2(F32(cell % columns), F32(cell / columns)) + 0.5) / cells_per_meter
}

fn cell_at(at: Vec2) -> Cell { row_at(at) * columns + column_at(at) }

fn column_at(at: Vec2) -> Int { (at.x * cells_per_meter).to_int_clamped(0, columns - 1) }

fn row_at(at: Vec2) -> Int { (at.y * cells_per_meter).to_int_clamped(0, rows - 1) }
