// Finds loose stretches of thread, which weavers call floats. A thread is only held where it passes
// from one face of the cloth to the other, so a long stretch on either face can snag.
import ./grid { Grid, Repeat }

pub type Direction = lengthwise | crosswise

// Crossings `start..end` along one thread.
pub data Stretch { start: Size, end: Size }

pub data Float {
  direction: Direction,
  thread: Size,  // a column if it's lengthwise, and a row if it's crosswise
  stretch: Stretch,
  is_on_front: Bool,
}

// The thread stays on one face from `start` to `end`, and no further.
spec fn is_run(cells: [Bool], start: Int, end: Int) -> Bool {
  0 <= start < end <= cells.size
    and (every at in start..end { cells[at] == cells[start] })
    and (start == 0 or cells[start - 1] != cells[start])
    and (end == cells.size or cells[end] != cells[start])
}

// A thread that never changes face would fall out, so it's loose even in a small cloth.
spec fn is_loose(cells: [Bool], start: Int, end: Int, longest: Int) -> Bool {
  is_run(cells, start, end) and (end - start > longest or (end - start == cells.size and end > 1))
}

// A lengthwise thread is on the front where its cells are true, and a crosswise one where they're
// false.
pub spec fn Float.is_loose_in(self, grid: Grid, longest: Int) -> Bool {
  (start, end) = (@stretch.start, @stretch.end)
  match @direction {
    :lengthwise => @thread < grid.width
      and is_loose(grid.cells_of(@thread), start, end, longest)
      and @is_on_front == grid.rows[start][@thread]
    :crosswise => @thread < grid.rows.size
      and is_loose(grid.rows[@thread], start, end, longest)
      and @is_on_front != grid.rows[@thread][start]
  }
}

fn loose_stretches(cells: [Bool], longest: Size) -> List<Stretch> {
  claim every found in result { is_loose(cells, found.start, found.end, longest) }
  claim every stretch: Stretch {
    if is_loose(cells, stretch.start, stretch.end, longest) { result.has(stretch) }
  }

  var stretches = List<Stretch>(), start: Size = 0
  for at, is_over in cells {
    invariant start <= at
      and (at == cells.size or every same in start..=at { cells[same] == cells[start] })
    invariant start == 0 or start == cells.size or cells[start - 1] != cells[start]
    invariant every stretch: Stretch {
      if stretch.end <= at and is_loose(cells, stretch.start, stretch.end, longest) {
        stretches.has(stretch)
      }
    }

    end = at + 1
    if cells.get(end) == is_over { continue }
    is_whole_thread = start == 0 and end == cells.size and end > 1
    if end - start > longest or is_whole_thread { stretches.push(Stretch { start, end }) }
    start = end
  }

  stretches
}

// Returns the loose stretches of one thread, whose crossings are `cells`.
fn along(direction: Direction, thread: Size, cells: [Bool], longest: Size) -> List<Float> {
  claim every float: Float {
    result.has(float)
      == (float.direction == direction
        and float.thread == thread
        and is_loose(cells, float.stretch.start, float.stretch.end, longest)
        and float.is_on_front == (cells[float.stretch.start] == (direction == :lengthwise)))
  }

  loose_stretches(cells, longest).map(stretch => {
    is_on_front = cells[stretch.start] == (direction == :lengthwise)
    Float { direction, thread, stretch, is_on_front }
  })
}

// `longest` is the most threads that a stretch may cross without being flagged.
pub fn find(grid: Grid, longest: Size) -> List<Float> {
  claim every float: Float { result.has(float) == float.is_loose_in(grid, longest) }

  var floats = List<Float>()
  for thread in 0..grid.width {
    invariant every float: Float {
      floats.has(float)
        == (float.is_loose_in(grid, longest)
          and float.direction == :lengthwise
          and float.thread < thread)
    }

    floats.append(along(:lengthwise, thread, grid.column(thread), longest))
  }

  for thread, cells in grid.rows {
    invariant every float: Float {
      floats.has(float)
        == (float.is_loose_in(grid, longest)
          and (float.direction == :lengthwise or float.thread < thread))
    }

    floats.append(along(:crosswise, thread, cells, longest))
  }

  floats
}

// They run the same way, are equally long, and start on the same cell of the grid.
spec fn Float.is_like(self, other: Float, repeat: Repeat) -> Bool {
  (across, along) = match @direction {
    :lengthwise => (repeat.threads, repeat.rows)
    :crosswise => (repeat.rows, repeat.threads)
  }

  @direction == other.direction
    and @stretch.end - @stretch.start == other.stretch.end - other.stretch.start
    and across > 0
    and @thread % across == other.thread % across
    and along > 0
    and @stretch.start % along == other.stretch.start % along
}

// What loose stretches have in common if they're alike. They start on this cell of the grid.
data Kind { direction: Direction, length: Int, thread: Size, row: Size }

fn Float.kind(self, repeat: Repeat) -> Kind {
  (thread, row) = match @direction {
    :lengthwise => (@thread, @stretch.start)
    :crosswise => (@stretch.start, @thread)
  }

  length = @stretch.end - @stretch.start
  Kind { direction: @direction, length, thread: thread % repeat.threads, row: row % repeat.rows }
}

// The first loose stretch of a kind, and how many more are like it.
pub data Group { first: Float, others: Size }

pub fn group_alike(loose: [Float], repeat: Repeat) -> List<Group> {
  require repeat.threads > 0 and repeat.rows > 0

  // Each stretch belongs to exactly one group, which is headed by the first like it and counts all.
  claim every float in loose {
    any group in result { group.first.is_like(float, repeat) }
  }

  claim every a, group in result {
    every b in 0..a { not group.first.is_like(result[b].first, repeat) }
  }

  claim every group in result {
    loose.first_where(float => float.is_like(group.first, repeat)) == group.first
      and loose.count(float => float.is_like(group.first, repeat)) == 1 + group.others
  }

  claim result.sum(group => 1 + group.others) == loose.size

  var groups = List<Group>(), places = Map<Kind, Size>()
  for at, float in loose {
    invariant every kind, place in places {
      place < groups.size and groups[place].first.kind(repeat) == kind
    }

    invariant every place, group in groups { places.get(group.first.kind(repeat)) == place }
    invariant every done in loose[..at] { places.has(done.kind(repeat)) }
    invariant every group in groups {
      loose[..at].first_where(done => done.is_like(group.first, repeat)) == group.first
        and loose[..at].count(done => done.is_like(group.first, repeat)) == 1 + group.others
    }

    invariant groups.sum(group => 1 + group.others) == at

    place = places.get_or_insert(float.kind(repeat), groups.size)
    if place < groups.size {
      groups[place].others += 1
    } else {
      groups.push(Group { first: float, others: 0 })
    }
  }

  groups
}
