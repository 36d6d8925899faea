// Divides a rectangle into square cells, which are numbered row by row.
import ./geometry { Bounds, Length, Point }

// This bounds a grid's memory. A larger rectangle gets larger cells.
pub const max_cells = 4_000_000

type Count = Int where 1 <= it <= 2 * geometry.max_length + 1

pub type Grid {
  pub readonly corner: Point,
  pub readonly cell_size: Length,
  pub readonly columns: Count,
  pub readonly rows: Count,
}

// A block of cells, which includes its last column and row.
pub data Span { first_column: Int, last_column: Int, first_row: Int, last_row: Int }

pub spec fn Span.has(self, column: Int, row: Int) -> Bool {
  @first_column <= column <= @last_column and @first_row <= row <= @last_row
}

pub fn Grid.new(bounds: Bounds, preferred_cell_size: Length) -> Grid {
  var cell_size = preferred_cell_size
  loop {
    columns = bounds.width() / cell_size + 1
    rows = bounds.height() / cell_size + 1
    if columns * rows <= max_cells { return Grid { corner: bounds.low, cell_size, columns, rows } }
    cell_size += cell_size.ceil_div(4)
  }
}

pub fn Grid.cell_count(self) -> Int { @columns * @rows }

// The cells at the edge also stand for everything beyond them.
fn slot(offset: Int, cell_size: Length, count: Count) -> Int {
  claim 0 <= result < count

  min(max(offset, 0) / cell_size, count - 1)
}

pub fn Grid.column_at(self, x: Int) -> Int { slot(x - @corner.x, @cell_size, @columns) }
pub fn Grid.row_at(self, y: Int) -> Int { slot(y - @corner.y, @cell_size, @rows) }

pub fn Grid.index(self, column: Int, row: Int) -> Int {
  proved require 0 <= column < @columns and 0 <= row < @rows
  claim 0 <= result < @cell_count()

  row * @columns + column
}

// Any position gets a cell within the grid, even one that's beyond it.
pub fn Grid.cell_at(self, position: Point) -> Int {
  claim never panics
  claim 0 <= result < @cell_count()

  @index(@column_at(position.x), @row_at(position.y))
}

// The cells that hold any point within `reach` of `centre`.
pub fn Grid.span(self, centre: Point, reach: Length) -> Span {
  claim 0 <= result.first_column and result.last_column < @columns
  claim 0 <= result.first_row and result.last_row < @rows

  Span {
    first_column: @column_at(centre.x - reach),
    last_column: @column_at(centre.x + reach),
    first_row: @row_at(centre.y - reach),
    last_row: @row_at(centre.y + reach),
  }
}

pub proof fn span_has_nearby_cell(grid: Grid, centre: Point, reach: Length, point: Point) {
  require (point.x - centre.x).abs() <= reach and (point.y - centre.y).abs() <= reach
  claim grid.span(centre, reach).has(grid.column_at(point.x), grid.row_at(point.y))
}
