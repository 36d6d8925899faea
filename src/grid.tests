import ./helpers { at_mm }

fn small_grid() -> Grid {
  Grid(Bounds { low: at_mm(-10, -10), high: at_mm(20, 5) }, 10)
}

test "cells are numbered row by row" {
  grid = small_grid()
  expect grid.columns == 4 and grid.rows == 2
  expect [at_mm(-10, -10), at_mm(-1, -1), at_mm(0, -1), at_mm(-10, 0), at_mm(20, 5)].map(
    p => grid.cell_at(p)
  ) == [0, 0, 1, 4, 7]
}

test "a position beyond the grid gets the nearest cell" {
  expect small_grid().cell_at(at_mm(-999, -999)) == 0
    and small_grid().cell_at(at_mm(999, -999)) == 3
}

test "a span stops at the edge" {
  expect small_grid().span(at_mm(15, -9), 5)
    == Span { first_column: 2, last_column: 3, first_row: 0, last_row: 0 }
}

test "a grid covers its bounds with a limited number of cells" (bounds: Bounds, size: Length) {
  grid = Grid(bounds, size)
  expect grid.cell_count() <= max_cells
  expect grid.cell_at(bounds.low) == 0 and grid.cell_at(bounds.high) == grid.cell_count() - 1
  expect grid.columns * grid.cell_size > bounds.width()
  expect grid.rows * grid.cell_size > bounds.height()
}
