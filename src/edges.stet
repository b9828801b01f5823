// The shuttle's way to and fro. As it turns at an edge, its thread only catches the outermost
// lengthwise one if that has changed face. At any other turn she has to wrap it by hand.
import ./grid { Grid }

pub type Side = left | right

// `start` is where the first row starts from.
pub data Route {
  start: Side,
  wraps: List<Side?>,  // for each row, the edge that she has to wrap first
}

// The shuttle changes direction with every row, even one that lifts nothing.
spec fn side_after(rows: Int, start: Side) -> Side {
  claim if rows >= 0 { (result == start) == (rows % 2 == 0) }

  if rows <= 0 { return start }
  if side_after(rows - 1, start) == :left { :right } else { :left }
}

// The turn before this row, at this edge, wouldn't catch the outermost thread.
spec fn slips(grid: Grid, row: Int, edge: Side) -> Bool {
  cells = grid.cells_of(if edge == :left { 0 } else { grid.width - 1 })
  0 < row < cells.size and cells[row - 1] == cells[row]
}

// Every turn either catches its edge thread or is wrapped there.
pub spec fn Route.holds_edges(self, grid: Grid) -> Bool {
  @wraps.size == grid.rows.size and every row, wrap in @wraps {
    if slips(grid, row, side_after(row, @start)) { wrap == side_after(row, @start) }
  }
}

// Only a turn that would slip is wrapped.
pub spec fn Route.wraps_only_slips(self, grid: Grid) -> Bool {
  every row, wrap in @wraps {
    if wrap is some(edge) { edge == side_after(row, @start) and slips(grid, row, edge) }
  }
}

// No other way of holding the edges takes fewer wraps, and a tie goes to the left.
pub spec fn Route.is_best(self, grid: Grid) -> Bool {
  every other: Route {
    if other.holds_edges(grid) {
      these = @wraps.count(wrap => wrap is not none)
      those = other.wraps.count(wrap => wrap is not none)
      if @start == :right and other.start == :left { these < those } else { these <= those }
    }
  }
}

fn side_for(row: Size, start: Side) -> Side {
  claim result == side_after(row, start)

  if (row % 2 == 0) == (start == :left) { :left } else { :right }
}

// The edge that this row starts from, which is where the one before it ended.
pub fn Route.side_before(self, row: Size) -> Side { side_for(row, @start) }

pub fn Route.wrap_count(self) -> Int { @wraps.count(wrap => wrap is not none) }

fn starting_from(start: Side, grid: Grid) -> Route {
  claim result.start == start and result.holds_edges(grid) and result.wraps_only_slips(grid)

  // From the same side, any way of holding the edges has to wrap all of these turns.
  claim every other: Route {
    if other.start == start and other.holds_edges(grid) {
      result.wrap_count() <= other.wrap_count()
    }
  }

  wraps = List.filled_by(grid.height(), row => {
    edge = side_for(row, start)
    thread = if edge == :left { 0 } else { grid.width - 1 }
    if row > 0 and grid.rows[row][thread] == grid.rows[row - 1][thread] { edge } else { none }
  })

  Route { start, wraps }
}

pub fn Route.of(grid: Grid) -> Route {
  claim result.holds_edges(grid) and result.wraps_only_slips(grid) and result.is_best(grid)

  (from_left, from_right) = (starting_from(:left, grid), starting_from(:right, grid))
  if from_right.wrap_count() < from_left.wrap_count() { from_right } else { from_left }
}
