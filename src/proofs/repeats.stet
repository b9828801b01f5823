// Why one repeat of a plan tells all about the whole cloth.
part of plan

proof fn threading_repeats(plan: Plan) {
  spec width = plan.grid.repeat.threads
  claim every thread, frame in plan.threading.frame_of {
    frame == plan.threading.frame_of[thread % width]
  } by {
    prove same_column(plan.grid, thread, thread % width)
  }
}

proof fn first_repeat_has_every_frame(plan: Plan) {
  claim every thread in plan.threading.first_threads { thread < plan.grid.repeat.threads }

  threading_repeats(plan)
}

// Columns that match all through the first repeat match all the way up.
proof fn matches_all_the_way(corner: Grid, cloth: Grid, a: Int, b: Int) {
  require corner.is_corner_of(cloth) and corner.repeat == cloth.repeat
  require 0 <= a < corner.width and 0 <= b < corner.width
  claim same_column(corner, a, b) == same_column(cloth, a, b)

  if same_column(corner, a, b) {
    prove every row in 0..cloth.repeat.rows { cloth.rows[row][a] == cloth.rows[row][b] } by {
      prove corner.cells_of(a)[row] == corner.cells_of(b)[row]
    }

    prove every cells in cloth.rows { cells[a] == cells[b] }
  }
}

proof fn corner_tells_columns_apart(corner: Grid, cloth: Grid) {
  require corner.is_corner_of(cloth) and corner.repeat == cloth.repeat
  claim every a in 0..corner.width {
    every b in 0..corner.width { same_column(corner, a, b) == same_column(cloth, a, b) }
  } by {
    matches_all_the_way(corner, cloth, a, b)
  }
}
