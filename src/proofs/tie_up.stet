// Carries what's known of the search, which works on sets of frames, over to the lifts.
part of tie_up

spec fn are_cut_from(lifts: [[Bool]], ties: [BitSet], frame_count: Int) -> Bool {
  lifts.size == ties.size and every at, lift in lifts {
    lift.size == frame_count and every frame, is_up in lift { is_up == ties[at].has(frame) }
  }
}

proof fn still_makes(cut: [[Bool]], ties: [BitSet], frames: BitSet, lift: [Bool]) {
  require are_cut_from(cut, ties, lift.size), stands_for(frames, lift), sets_can_make(ties, frames)
  claim can_make(cut, lift)
}

proof fn still_make_all(cut: [[Bool]], ties: [BitSet], demands: [Demand], lifts: [[Bool]]) {
  require lifts.size > 0, every lift in lifts { lift.size == lifts[0].size }
  require are_cut_from(cut, ties, lifts[0].size),
    are_demands_of(demands, lifts),
    sets_can_make_all(ties, demands)
  claim can_make_all(cut, lifts)

  prove every lift in lifts { can_make(cut, lift) } by {
    if demands.first_where(demand => stands_for(demand.frames, lift)) is some(demand) {
      still_makes(cut, ties, demand.frames, lift)
    }
  }
}

proof fn enough_by(ties: [[Bool]], lifts: [[Bool]], pedals: Int) {
  require ties.size <= pedals, can_make_all(ties, lifts)
  claim is_enough(lifts, pedals)
}

proof fn found_is_enough(ties: [BitSet], demands: [Demand], lifts: [[Bool]]) {
  require lifts.size > 0,
    have_one_size(lifts),
    are_demands_of(demands, lifts),
    sets_can_make_all(ties, demands)
  require lifts[0].size <= Size.max_items()
  claim is_enough(lifts, ties.size)

  cut = ties.map(tie => range_list(0, lifts[0].size).map(frame => tie.has(frame)))
  still_make_all(cut, ties, demands, lifts)
}

proof fn one_each_is_enough(ties: [[Bool]], lifts: [[Bool]]) {
  require has_pedal_for_each(ties, lifts)
  claim is_enough(lifts, ties.size)

  enough_by(ties, lifts, ties.size)
}

proof fn enough_makes_demands(demands: [Demand], lifts: [[Bool]], pedals: Int) {
  require are_demands_of(demands, lifts)
  claim if is_enough(lifts, pedals) { can_be_made(demands, pedals) }
}

proof fn demands_stand_for_lifts(demands: [Demand], lifts: [[Bool]]) {
  require lifts.size > 0, have_one_size(lifts), are_demands_of(demands, lifts)
  require lifts[0].size <= Size.max_items()
  claim every pedals: Int {
    if is_enough(lifts, pedals) { can_be_made(demands, pedals) }
  }

  claim every pedals: Int {
    if was_found(demands, pedals) { is_enough(lifts, pedals) }
  }

  prove every pedals: Int {
    if is_enough(lifts, pedals) { can_be_made(demands, pedals) }
  } by {
    enough_makes_demands(demands, lifts, pedals)
  }

  prove every ties: List<BitSet> {
    if sets_can_make_all(ties, demands) { is_enough(lifts, ties.size) }
  } by {
    found_is_enough(ties, demands, lifts)
  }
}

spec fn picked(cells: [Bool], picks: [Size]) -> [Bool] { picks.map(at => cells.get(at) == true) }

proof fn picked_is_made(ties: [[Bool]], row: [Bool], picks: [Size]) {
  require can_make(ties, row)
  claim can_make(ties.map(tie => picked(tie, picks)), picked(row, picks))

  narrow = ties.map(tie => picked(tie, picks))
  prove every a in 0..ties.size {
    every b in 0..ties.size {
      if is_union(ties[a], ties[b], row) { is_union(narrow[a], narrow[b], picked(row, picks)) }
    }
  }
}

// Dropping or repeating columns never calls for more pedals.
proof fn picking_needs_no_more(rows: [[Bool]], picks: [Size], others: [[Bool]], pedals: Int) {
  require others.size == rows.size, every at, row in rows { others[at] == picked(row, picks) }
  claim if is_enough(rows, pedals) { is_enough(others, pedals) }

  prove every rival: TieUp {
    if rival.ties.size <= pedals and can_make_all(rival.ties, rows) { is_enough(others, pedals) }
  } by {
    narrow = rival.ties.map(tie => picked(tie, picks))
    prove every at in 0..rows.size { can_make(narrow, others[at]) } by {
      picked_is_made(rival.ties, rows[at], picks)
    }
  }
}

// Sharing frames changes nothing about how many pedals are needed.
pub proof fn as_many_pedals(threading: Threading, rows: [[Bool]], lifts: [[Bool]], pedals: Int) {
  require lifts.size == rows.size, every at, lift in lifts { threading.matches(lift, rows[at]) }
  claim is_enough(rows, pedals) == is_enough(lifts, pedals)

  picking_needs_no_more(rows, threading.first_threads, lifts, pedals)
  picking_needs_no_more(lifts, threading.frame_of, rows, pedals)
}

// Rows that are alike in the same places come in as many kinds, be they of threads or of frames.
pub proof fn as_many_kinds(a: [[Bool]], b: [[Bool]], count: Int) {
  require a.size == b.size
  require every row in 0..a.size { a[row].has(true) == b[row].has(true) }
  require every row in 0..a.size {
    every earlier in 0..row { (a[earlier] == a[row]) == (b[earlier] == b[row]) }
  }

  claim kinds_of_row(a, count) == kinds_of_row(b, count)

  if count > 0 { as_many_kinds(a, b, count - 1) }
}
