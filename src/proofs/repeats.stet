// Why one repeat of a plan tells all about the whole cloth.
part of plan

proof fn threading_repeats(plan: Plan) {
  spec width = plan.grid.repeat.threads
  claim every thread, frame in plan.threading.frame_of {
    frame == plan.threading.frame_of[thread % width]
  }
}

proof fn rows_repeat(cloth: Grid, row: Int) {
  require 0 <= row < cloth.rows.size

  spec round = cloth.repeat.round()
  claim cloth.rows[row] == cloth.rows[row % round]

  prove row % round % cloth.repeat.rows == row % cloth.repeat.rows
}

proof fn wraps_repeat(plan: Plan, row: Int) {
  require 0 < row < plan.grid.rows.size

  spec round = plan.grid.repeat.round()
  claim plan.route.wraps[row]
    == if row % round == 0 { plan.wrap_between_rounds() } else { plan.route.wraps[row % round] }

  // The same turn in the first round is at the same edge, and between the same two rows.
  first = if row % round == 0 { round } else { row % round }
  prove first % 2 == row % 2
  prove first % round == row % round and (first - 1) % round == (row - 1) % round
  rows_repeat(plan.grid, row)
  rows_repeat(plan.grid, row - 1)
  rows_repeat(plan.grid, first)
  rows_repeat(plan.grid, first - 1)
}

proof fn everything_repeats(plan: Plan) {
  require plan.treadling.is_consistent(plan.grid.rows)
  claim plan.can_be_told_briefly()

  round = plan.grid.repeat.round()

  // Threads a repeat apart have the same column, so they share a frame.
  threading_repeats(plan)

  // A row is the same as its like in the first round, so it's pressed the same way.
  prove every row, press in plan.treadling.presses {
    press == plan.treadling.presses[row % round]
  } by {
    rows_repeat(plan.grid, row)
  }

  prove every row in 1..plan.grid.rows.size {
    plan.route.wraps[row]
      == if row % round == 0 { plan.wrap_between_rounds() } else { plan.route.wraps[row % round] }
  } by {
    wraps_repeat(plan, row)
  }
}

proof fn first_repeat_has_every_frame(plan: Plan) {
  claim every thread in plan.threading.first_threads { thread < plan.grid.repeat.threads }

  threading_repeats(plan)
}

// Columns that match all through the first repeat match all the way up.
proof fn corner_tells_columns_apart(corner: Grid, cloth: Grid) {
  require corner.is_corner_of(cloth) and corner.repeat == cloth.repeat
  claim every a in 0..corner.width {
    every b in 0..corner.width { same_column(corner, a, b) == same_column(cloth, a, b) }
  }
}
