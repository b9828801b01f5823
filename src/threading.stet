// Which frame each lengthwise thread goes on. Threads on one frame always rise together, so two can
// share a frame exactly when their columns are identical.
import ./grid { Grid }

// For each frame, whether it's up.
pub type Lift = List<Bool>

pub data Threading {
  frame_of: List<Size>,       // for each thread
  first_threads: List<Size>,  // for each frame, its leftmost thread
}

pub fn Threading.frame_count(self) -> Size { @first_threads.size }

pub spec fn same_column(grid: Grid, a: Int, b: Int) -> Bool { grid.cells_of(a) == grid.cells_of(b) }

spec fn is_new_column(grid: Grid, thread: Int) -> Bool {
  every earlier in 0..thread { not same_column(grid, earlier, thread) }
}

// Counts the different columns among the first `threads`.
pub spec fn different_columns(grid: Grid, threads: Int) -> Int {
  if threads <= 0 { return 0 }
  different_columns(grid, threads - 1) + Int(is_new_column(grid, threads - 1))
}

// Each thread has one frame, which it shares with just the threads whose columns match its own.
pub spec fn Threading.suits(self, grid: Grid) -> Bool {
  @frame_of.size == grid.width
    and (every frame in @frame_of { frame < @first_threads.size })
    and (every frame, thread in @first_threads {
      thread < grid.width and @frame_of[thread] == frame
    })
    and (every thread, frame in @frame_of { @first_threads[frame] <= thread })
    and every a in 0..grid.width {
      every b in 0..grid.width { (@frame_of[a] == @frame_of[b]) == same_column(grid, a, b) }
    }
}

// Frames are numbered in the order that their first threads come, from the left.
pub fn Threading.of(grid: Grid) -> Threading {
  claim result.suits(grid)
  claim result.frame_count() == different_columns(grid, grid.width)

  var frame_of = List<Size>(), first_threads = List<Size>()
  var frames_by_column = Map<List<Bool>, Size>()
  for thread in 0..grid.width {
    invariant frame_of.size == thread and first_threads.size == different_columns(grid, thread)
    invariant every done in 0..thread {
      frames_by_column.get(grid.cells_of(done)) == frame_of[done]
    }

    invariant every frame, first in first_threads { first < thread and frame_of[first] == frame }
    invariant every cells, frame in frames_by_column {
      frame < first_threads.size and grid.cells_of(first_threads[frame]) == cells
    }

    column = grid.column(thread)
    if frames_by_column.get(column) is some(frame) {
      frame_of.push(frame)
    } else {
      frames_by_column[column] = first_threads.size
      frame_of.push(first_threads.size)
      first_threads.push(thread)
    }
  }

  Threading { frame_of, first_threads }
}

// Returns the frames that have to be up to weave a row of these cells.
pub fn Threading.lift_for(self, cells: [Bool]) -> Lift {
  @first_threads.map(thread => cells[thread])
}

// A frame is up in `lift` just if its threads are on top in `cells`.
pub spec fn Threading.matches(self, lift: [Bool], cells: [Bool]) -> Bool {
  lift.size == @first_threads.size
    and cells.size == @frame_of.size
    and (every thread, frame in @frame_of { frame < lift.size and lift[frame] == cells[thread] })
    and every frame, thread in @first_threads {
      thread < cells.size and lift[frame] == cells[thread]
    }
}

// Returns the lift for each row.
pub fn Threading.lifts(self, grid: Grid) -> List<Lift> {
  proved require @suits(grid)
  claim result.size == grid.rows.size
    and every row, lift in result { @matches(lift, grid.rows[row]) }

  grid.rows.map(cells => @lift_for(cells))
}
