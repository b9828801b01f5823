// Chooses which frames to tie to each pedal, or says how many pedals the pattern needs.
import bitset { BitSet }
import ./pedal_search { Demand, add_up_to, all_differ, makes, makes_all, none_is_empty, search }
import ./threading { Lift }
import ./treadling { can_make, can_make_all, has_pedal_for_each, is_union }

// The pattern needs from `at_least` to `enough` pedals. They differ only if a search gave up, and
// then `at_least` may be no more than the loom has.
pub data NoTieUp { at_least: Int, enough: Int }

spec fn is_new_kind(rows: [List<Bool>], row: Int) -> Bool {
  0 <= row < rows.size
    and rows[row].has(true)
    and every earlier in 0..row { rows[earlier] != rows[row] }
}

// Counts the different rows among the first `count`, apart from one that lifts nothing.
pub spec fn kinds_of_row(rows: [List<Bool>], count: Int) -> Int {
  if count <= 0 { return 0 }
  kinds_of_row(rows, count - 1) + Int(is_new_kind(rows, count - 1))
}

// Rows that are alike in the same places come in as many kinds, be they of threads or of frames.
pub proof fn as_many_kinds(a: [List<Bool>], b: [List<Bool>], count: Int) {
  require a.size == b.size
  require every row in 0..a.size { a[row].has(true) == b[row].has(true) }
  require every row in 0..a.size {
    every earlier in 0..row { (a[earlier] == a[row]) == (b[earlier] == b[row]) }
  }

  claim kinds_of_row(a, count) == kinds_of_row(b, count)

  if count > 0 { as_many_kinds(a, b, count - 1) }
}

// Counts the rows that need each lift. A row that lifts nothing needs no pedal, so it's left out.
fn count_rows(lifts: [Lift]) -> Map<Lift, Int> {
  claim result.size == kinds_of_row(lifts, lifts.size)
  claim every lift: Lift { result.has(lift) == (lift.has(true) and lifts.has(lift)) }

  var rows = Map<Lift, Int>()
  for row, lift in lifts {
    invariant rows.size == kinds_of_row(lifts, row)
    invariant every seen: Lift {
      rows.has(seen) == (seen.has(true) and lifts[..row].has(seen))
    }

    if lift.has(true) { rows.increment(lift) }
  }

  rows
}

spec fn stands_for(frames: BitSet, lift: [Bool]) -> Bool {
  every frame: Int {
    frames.has(frame) == (0 <= frame < lift.size and lift[frame])
  }
}

fn raised_frames(lift: [Bool]) -> BitSet {
  claim stands_for(result, lift)

  var frames = BitSet.new()
  for frame, is_up in lift {
    if is_up { frames.add(frame) }
  }

  frames
}

// There's a demand for each lift that takes a pedal, and no other.
spec fn are_demands_of(demands: [Demand], lifts: [Lift]) -> Bool {
  (every lift in lifts {
    if lift.has(true) {
      any demand in demands { stands_for(demand.frames, lift) }
    }
  })
    and every demand in demands {
      any lift in lifts { lift.has(true) and stands_for(demand.frames, lift) }
    }
}

fn demands_of(rows: Map<Lift, Int>) -> List<Demand> {
  proved require every a in rows.keys() {
    every b in rows.keys() { a.size == b.size }
  }

  claim all_differ(result)
  claim result.size == rows.size
    and every at, demand in result { stands_for(demand.frames, rows.keys()[at]) }

  rows.map((lift, count) => Demand { frames: raised_frames(lift), rows: count })
}

spec fn are_cut_from(lifts: [Lift], ties: [BitSet], frame_count: Int) -> Bool {
  lifts.size == ties.size and every at, lift in lifts {
    lift.size == frame_count and every frame, is_up in lift { is_up == ties[at].has(frame) }
  }
}

proof fn still_makes(cut: [Lift], ties: [BitSet], frames: BitSet, lift: [Bool]) {
  require are_cut_from(cut, ties, lift.size), stands_for(frames, lift), makes(ties, frames)
  claim can_make(cut, lift)

  prove every a in 0..ties.size {
    every b in 0..ties.size {
      if add_up_to(ties[a], ties[b], frames) { is_union(cut[a], cut[b], lift) }
    }
  }
}

proof fn still_make_all(cut: [Lift], ties: [BitSet], demands: [Demand], lifts: [Lift]) {
  require lifts.size > 0, every lift in lifts { lift.size == lifts[0].size }
  require are_cut_from(cut, ties, lifts[0].size),
    are_demands_of(demands, lifts),
    makes_all(ties, demands)
  claim can_make_all(cut, lifts)

  prove every lift in lifts { can_make(cut, lift) } by {
    if demands.first_where(demand => stands_for(demand.frames, lift)) is some(demand) {
      still_makes(cut, ties, demand.frames, lift)
    }
  }
}

// Bisects between a count that has been tried without success and a pedal for each lift.
fn pedals_needed(demands: [Demand], tried: Size, at_least: Int, step_limit: Int) -> NoTieUp {
  proved require none_is_empty(demands) and all_differ(demands)

  var needed = NoTieUp { at_least, enough: demands.size }, untried = tried + 1
  while untried < needed.enough {
    count = (untried + needed.enough) / 2
    match search(demands, count, step_limit) {
      :found(ties) => needed.enough = ties.size
      :impossible => {
        needed.at_least = count + 1
        untried = count + 1
      }
      :gave_up => untried = count + 1
    }
  }

  needed
}

// Gives each kind of row its own pedal if there are enough, and otherwise searches.
pub fn choose(lifts: [Lift], pedals: Size, step_limit: Int) -> List<Lift> {
  proved require every lift in lifts { lift.size == lifts[0].size }
  claim if succeeds { result.size <= pedals and can_make_all(result, lifts) }
  claim if kinds_of_row(lifts, lifts.size) <= pedals {
    succeeds and has_pedal_for_each(result, lifts)
  }

  rows = count_rows(lifts)
  if rows.size <= pedals { return rows.keys() }

  demands = demands_of(rows)
  prove are_demands_of(demands, lifts)
  match search(demands, pedals, step_limit) {
    :found(ties) => {
      cut = ties.map(tie => List.filled_by(lifts[0].size, frame => tie.has(frame)))
      proof still_make_all(cut, ties, demands, lifts)
      cut
    }
    :impossible => fail pedals_needed(demands, pedals, pedals + 1, step_limit)
    :gave_up => fail pedals_needed(demands, pedals, 1, step_limit)
  }
}
