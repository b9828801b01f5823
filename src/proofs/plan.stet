// Why no plan at all gets by with less than a refusal asks for, or with fewer two-pedal rows.
part of plan

// The threads that a pedal raises.
spec fn Plan.raised_by(self, tie: [Bool]) -> [Bool] {
  @threading.frame_of.map(frame => tie.get(frame) == true)
}

proof fn its_pedals_are_enough(plan: Plan) {
  spec ties = plan.treadling.ties.map(tie => plan.raised_by(tie))
  claim is_enough(plan.grid.rows, plan.treadling.ties.size) and can_make_all(ties, plan.grid.rows)

  // Whatever the plan presses for a row makes that row of the grid.
  prove every row, cells in plan.grid.rows { can_make(ties, cells) } by {
    match plan.treadling.presses[row] {
      :rest => { prove not cells.has(true) }
      // One pedal counts as a pair with itself.
      :one(pedal) => { prove is_union(ties[pedal], ties[pedal], cells) }
      :two(left, right) => { prove is_union(ties[left], ties[right], cells) }
    }
  }
}

// The frames of the first threads of each kind, among the first `threads`.
spec fn Plan.frames_among(self, threads: Int) -> [Size] {
  require threads <= @grid.width
  claim result.size == different_columns(@grid, threads) and result.all_distinct(frame => frame)
  claim every frame in result {
    any thread in 0..threads { @threading.frame_of[thread] == frame }
  }

  if threads <= 0 { return [] }
  is_new = every earlier in 0..threads - 1 { not same_column(@grid, earlier, threads - 1) }
  @frames_among(threads - 1) + if is_new { [@threading.frame_of[threads - 1]] } else { [] }
}

proof fn its_frames_are_enough(plan: Plan) {
  claim different_columns(plan.grid, plan.grid.width) <= plan.threading.frame_count()

  pigeonhole_in_range(
    plan.frames_among(plan.grid.width),
    frame => frame,
    0,
    plan.threading.frame_count(),
  )
}

pub proof fn no_plan_needs_less(grid: Grid) {
  claim every plan: Plan {
    if plan.grid == grid {
      different_columns(grid, grid.width) <= plan.threading.frame_count()
        and is_enough(grid.rows, plan.treadling.ties.size)
    }
  } by {
    its_frames_are_enough(plan)
    its_pedals_are_enough(plan)
  }
}

proof fn it_takes_two_no_less_often(plan: Plan, count: Int, pedals: Int) {
  require plan.treadling.ties.size <= pedals, is_fewest(count, plan.grid.rows, pedals)
  claim count <= plan.treadling.two_pedal_rows()

  ties = plan.treadling.ties.map(tie => plan.raised_by(tie))
  its_pedals_are_enough(plan)
  tie_up.no_fewer_by(ties, plan.grid.rows, count, pedals)
  prove every row, cells in plan.grid.rows {
    if plan.treadling.presses[row] is :one(pedal) { ties[pedal] == cells }
  }
}

proof fn no_plan_takes_two_less_often(plan: Plan, chosen: Treadling, loom: Loom) {
  require plan.treadling.takes_two_as(chosen)
  claim if is_fewest(chosen.two_pedal_rows(), plan.grid.rows, loom.pedals) {
    plan.has_fewest_two_pedal_rows(loom)
  }

  prove every other: Plan {
    if is_fewest(chosen.two_pedal_rows(), plan.grid.rows, loom.pedals)
        and other.grid == plan.grid
        and other.fits(loom) {
      chosen.two_pedal_rows() <= other.treadling.two_pedal_rows()
    }
  } by {
    it_takes_two_no_less_often(other, chosen.two_pedal_rows(), loom.pedals)
  }
}
