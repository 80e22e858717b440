// The seagrass, as a grid of whole numbers, and the ledger that accounts for every bit of it. Other
// modules can only change a Meadow through `grow` and `bite`, so the ledger holds whatever they do.

pub const columns = 256
pub const rows = 160
pub const cell_count = columns * rows

// Grass is counted in grams, and a cell of fully grown grass has this many.
pub const tallest = 250

pub type Cell = Int where 0 <= it < cell_count
pub type Grams = Int where 0 <= it <= tallest

pub type Meadow {
  pub readonly cells: List<Grams>,
  pub readonly grown: Int,
  pub readonly eaten: Int,
} where cells.size == cell_count
  // Grass grown always equals grass standing plus grass eaten.
  claim @grown == @cells.sum() + @eaten
  claim @eaten >= 0

// A meadow that nobody has grazed. The grass that it starts with counts as grown.
pub fn Meadow.new() -> Meadow {
  claim result.eaten == 0 and result.cells.all(grams => grams == tallest)

  Meadow { cells: List.filled(cell_count, tallest), grown: cell_count * tallest, eaten: 0 }
}

// This weighs the cells themselves, so that what the page shows is a real check of the ledger.
pub fn Meadow.standing(self) -> Int {
  claim @grown == result + @eaten

  @cells.sum()
}

// Grass stops growing at its full height.
pub fn Meadow.grow(edit self, cell: Cell, grams: Grams) {
  claim @cells[cell] == min(old @cells[cell] + grams, tallest)
  claim every other in 0..cell_count { other == cell or @cells[other] == (old @cells)[other] }
  claim @eaten == old @eaten

  added = min(grams, tallest - @cells[cell])
  @cells[cell] += added
  @grown += added
}

// Takes up to `most` from a cell, and returns how much there was to take.
pub fn Meadow.bite(edit self, cell: Cell, most: Grams) -> Grams {
  claim result == min(most, old @cells[cell])
  claim @cells[cell] == old @cells[cell] - result and @eaten == old @eaten + result
  claim every other in 0..cell_count { other == cell or @cells[other] == (old @cells)[other] }
  claim @grown == old @grown

  taken = min(most, @cells[cell])
  @cells[cell] -= taken
  @eaten += taken
  taken
}
