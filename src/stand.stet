// The trunks planted so far. A trunk can only be added where there's room for it.
import ./geometry { Length, Point }
import ./grid { Grid, span_has_nearby_cell }

// `species` is a row of the species table, and `spacing` is that row's. `gap` is how far apart
// trees stand around this one, which is more than the spacing where the planting is thin.
pub data Trunk { position: Point, species: Size, spacing: Length, gap: Length } where spacing <= gap

pub spec fn are_spaced(a: Trunk, b: Trunk) -> Bool {
  geometry.are_apart(a.position, b.position, a.spacing)
    and geometry.are_apart(a.position, b.position, b.spacing)
}

// Which gap two trunks keep. The mean of theirs is limited where they differ a lot, so that a thin
// patch doesn't clear a moat in the dense one beside it. Keeping the smaller lets later trunks be
// squeezed in among earlier ones.
pub type GapRule = mean | smaller

fn Trunk.crowds(self, other: Trunk, rule: GapRule = :mean) -> Bool {
  claim if not result { are_spaced(self, other) }

  gap = match rule {
    :mean => min((@gap + other.gap) / 2, 2 * min(@gap, other.gap))
    :smaller => min(@gap, other.gap)
  }

  geometry.is_closer(@position, other.position, max(gap, max(@spacing, other.spacing)))
}

// A trunk is listed in every cell that its gap reaches. Two trunks that crowd each other then
// always share a cell, so a shrub never has to search as far as the largest tree's spacing.
pub type Stand {
  grid: Grid,
  rule: GapRule,
  cells: List<List<Size>>,
  pub readonly trunks: List<Trunk>,
}
  // No two trunks are closer than the larger of their spacings.
  claim every i, a in @trunks {
    every j, b in @trunks {
      if i != j { are_spaced(a, b) }
    }
  }
  claim @cells.size == @grid.cell_count()
  claim every id, trunk in @trunks { is_listed(@grid, @cells, id, trunk) }

spec fn is_listed(grid: Grid, cells: [List<Size>], id: Int, trunk: Trunk) -> Bool {
  span = grid.span(trunk.position, trunk.gap)
  every row in span.first_row..span.last_row + 1 {
    every column in span.first_column..span.last_column + 1 {
      lists(cells, grid.index(column, row), id)
    }
  }
}

spec fn lists(cells: [List<Size>], cell: Int, id: Int) -> Bool {
  0 <= cell < cells.size and any listed in cells[cell] { listed == id }
}

pub fn Stand.new(grid: Grid, rule: GapRule = :mean) -> Stand {
  claim result.trunks.is_empty()

  Stand { grid, rule, cells: List.filled(grid.cell_count(), List<Size>()), trunks: [] }
}

fn Stand.is_crowded_in(self, cell: Int, trunk: Trunk) -> Bool {
  claim if not result { @is_clear(cell, trunk) }

  @cells[cell].any(id => trunk.crowds(@trunks[id], @rule))
}

spec fn Stand.is_clear(self, cell: Int, trunk: Trunk) -> Bool {
  every id, other in @trunks {
    if lists(@cells, cell, id) { are_spaced(trunk, other) }
  }
}

// Looks only in the trunk's own cell, which is enough to refuse most candidates.
pub fn Stand.is_plainly_crowded(self, trunk: Trunk) -> Bool {
  @is_crowded_in(@grid.cell_at(trunk.position), trunk)
}

// Finds any trunk that's too close for their two gaps, without a search of all the cells in
// between. Such a trunk is less than twice its own gap away, so it's listed in a square that's
// wider than that distance. Nine places at each doubling of the reach can't all miss that square.
fn Stand.is_crowded_by_gap(self, trunk: Trunk) -> Bool {
  var reach: Int = min(trunk.gap, @grid.cell_size)
  while reach <= trunk.gap {
    for north in [0, -reach, reach] {
      row = @grid.row_at(trunk.position.y + north)
      for east in [0, -reach, reach] {
        column = @grid.column_at(trunk.position.x + east)
        if @is_crowded_in(@grid.index(column, row), trunk) { return true }
      }
    }

    reach *= 2
  }

  false
}

pub fn Stand.has_room_for(self, trunk: Trunk) -> Bool {
  claim if result {
    every other in @trunks { are_spaced(trunk, other) }
  }

  if @is_crowded_by_gap(trunk) { return false }

  span = @grid.span(trunk.position, trunk.spacing)
  for row in span.first_row..span.last_row + 1 {
    invariant every r in span.first_row..row {
      every c in span.first_column..span.last_column + 1 { @is_clear(@grid.index(c, r), trunk) }
    }

    for column in span.first_column..span.last_column + 1 {
      invariant every c in span.first_column..column { @is_clear(@grid.index(c, row), trunk) }

      if @is_crowded_in(@grid.index(column, row), trunk) { return false }
    }
  }

  prove every id, other in @trunks { are_spaced(trunk, other) } by {
    search_is_enough(self, trunk, id)
  }

  true
}

// If two trunks are too close, one of them is within the other's spacing, and they share its cell.
proof fn search_is_enough(stand: Stand, trunk: Trunk, id: Int) {
  require 0 <= id < stand.trunks.size

  spec span = stand.grid.span(trunk.position, trunk.spacing)

  require every r in span.first_row..span.last_row + 1 {
    every c in span.first_column..span.last_column + 1 {
      stand.is_clear(stand.grid.index(c, r), trunk)
    }
  }

  claim are_spaced(trunk, stand.trunks[id])

  other = stand.trunks[id]
  prove is_listed(stand.grid, stand.cells, id, other)
  if not geometry.are_apart(trunk.position, other.position, trunk.spacing) {
    span_has_nearby_cell(stand.grid, trunk.position, trunk.spacing, other.position)
    span_has_nearby_cell(stand.grid, other.position, other.gap, other.position)
    prove stand.is_clear(stand.grid.cell_at(other.position), trunk)
  } else if not geometry.are_apart(trunk.position, other.position, other.spacing) {
    // The other trunk's gap reaches this one's cell, so it's listed there.
    span_has_nearby_cell(stand.grid, other.position, other.gap, trunk.position)
    span_has_nearby_cell(stand.grid, trunk.position, trunk.spacing, trunk.position)
    prove lists(stand.cells, stand.grid.cell_at(trunk.position), id)
  }
}

pub fn Stand.add(edit self, trunk: Trunk) {
  proved require every other in @trunks { are_spaced(trunk, other) }
  claim @trunks == old @trunks + [trunk]

  list_in_cells(@grid, edit @cells, @trunks.size, trunk)
  @trunks.push(trunk)
}

spec fn keeps_listings(before: [List<Size>], after: [List<Size>]) -> Bool {
  after.size == before.size and every cell in 0..before.size {
    every id in before[cell] { lists(after, cell, id) }
  }
}

fn list_in_cells(grid: Grid, edit cells: List<List<Size>>, id: Size, trunk: Trunk) {
  claim keeps_listings(old cells, cells)
  claim is_listed(grid, cells, id, trunk)

  span = grid.span(trunk.position, trunk.gap)
  for row in span.first_row..span.last_row + 1 {
    invariant every r in span.first_row..row {
      every c in span.first_column..span.last_column + 1 { lists(cells, grid.index(c, r), id) }
    }

    for column in span.first_column..span.last_column + 1 {
      list_in_cell(edit cells, grid.index(column, row), id)
    }
  }
}

fn list_in_cell(edit cells: List<List<Size>>, cell: Int, id: Size) {
  claim keeps_listings(old cells, cells) and lists(cells, cell, id)

  cells[cell].push(id)
}
