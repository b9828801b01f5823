// Carries the search's count of rows, which it keeps for each demand, over to the rows themselves.
part of tie_up

spec fn count_their_rows(demands: [Demand], lifts: [[Bool]]) -> Bool {
  every demand in demands {
    demand.rows == lifts.count(lift => stands_for(demand.frames, lift))
  }
}

proof fn rows_are_counted(demands: [Demand], kinds: [[Bool]], lifts: [[Bool]]) {
  require have_one_size(lifts),
    demands.size == kinds.size,
    every at, demand in demands {
      lifts.has(kinds[at])
        and stands_for(demand.frames, kinds[at])
        and demand.rows == lifts.count(other => other == kinds[at])
    }

  claim count_their_rows(demands, lifts)
}

spec fn is_picked_in(demands: [Demand], lift: [Bool], is_picked: fn(BitSet) -> Bool) -> Bool {
  any demand in demands { is_picked(demand.frames) and stands_for(demand.frames, lift) }
}

// No row belongs to two demands.
proof fn rows_add_up(demands: [Demand], lifts: [[Bool]], is_picked: fn(BitSet) -> Bool) {
  require all_differ(demands), count_their_rows(demands, lifts)
  claim demands.sum(demand => if is_picked(demand.frames) { demand.rows } else { 0 })
    == lifts.count(lift => is_picked_in(demands, lift, is_picked))

  if demands.last() is some(last) {
    earlier = demands[..demands.size - 1]
    rows_add_up(earlier, lifts, is_picked)
    counts_add_up(
      lifts,
      lift => is_picked_in(earlier, lift, is_picked),
      lift => is_picked(last.frames) and stands_for(last.frames, lift),
      lift => is_picked_in(demands, lift, is_picked),
    )
  }
}

proof fn counts_add_up(
  lifts: [[Bool]],
  a: fn([Bool]) -> Bool,
  b: fn([Bool]) -> Bool,
  both: fn([Bool]) -> Bool,
) {
  require every lift in lifts { Int(a(lift)) + Int(b(lift)) == Int(both(lift)) }
  claim lifts.count(a) + lifts.count(b) == lifts.count(both)

  if lifts.size > 0 { counts_add_up(lifts[..lifts.size - 1], a, b, both) }
}

spec fn lifting_rows(lifts: [[Bool]]) -> Int { lifts.count(lift => lift.has(true)) }

proof fn found_leaves_no_more(cut: [[Bool]], ties: [BitSet], demands: [Demand], lifts: [[Bool]]) {
  require lifts.size > 0, have_one_size(lifts), are_cut_from(cut, ties, lifts[0].size)
  require all_differ(demands), count_their_rows(demands, lifts), are_demands_of(demands, lifts)
  claim rows_needing_two(cut, lifts) + rows_alone_in_sets(ties, demands) <= lifting_rows(lifts)

  rows_add_up(demands, lifts, frames => sets_can_make_alone(ties, frames))
  prove every lift in lifts {
    if is_picked_in(demands, lift, frames => sets_can_make_alone(ties, frames)) {
      lift.has(true) and cut.has(lift)
    }
  }
}

proof fn rival_makes_demands(ties: [[Bool]], demands: [Demand], lifts: [[Bool]]) {
  require are_demands_of(demands, lifts), can_make_all(ties, lifts)
  claim rival_can_make_all(ties, demands)
}

proof fn rival_leaves_no_fewer(ties: [[Bool]], demands: [Demand], lifts: [[Bool]]) {
  require all_differ(demands), count_their_rows(demands, lifts), are_demands_of(demands, lifts)
  claim rows_needing_two(ties, lifts) + rows_alone_in_rival(ties, demands) >= lifting_rows(lifts)

  rows_add_up(demands, lifts, frames => rival_can_make_alone(ties, frames))
  counts_no_more(
    lifts,
    lifts,
    lift => lift.has(true) and ties.has(lift),
    lift => is_picked_in(demands, lift, frames => rival_can_make_alone(ties, frames)),
  )
}

proof fn unbeaten_is_fewest(
  cut: [[Bool]],
  ties: [BitSet],
  demands: [Demand],
  lifts: [[Bool]],
  pedals: Int,
) {
  require lifts.size > 0, have_one_size(lifts), are_cut_from(cut, ties, lifts[0].size)
  require all_differ(demands), count_their_rows(demands, lifts), are_demands_of(demands, lifts)
  claim if is_unbeaten(rows_alone_in_sets(ties, demands), demands, pedals) {
    is_fewest(rows_needing_two(cut, lifts), lifts, pedals)
  }

  found_leaves_no_more(cut, ties, demands, lifts)
  prove every rival: TieUp {
    if can_make_all(rival.ties, lifts) {
      rival_can_make_all(rival.ties, demands)
        and rows_needing_two(rival.ties, lifts) + rows_alone_in_rival(rival.ties, demands)
          >= lifting_rows(lifts)
    }
  } by {
    rival_makes_demands(rival.ties, demands, lifts)
    rival_leaves_no_fewer(rival.ties, demands, lifts)
  }
}

// A tie-up for the threads does no better than the same one, read as a tie-up for their frames.
pub proof fn fewest_for_threads(
  threading: Threading,
  rows: [[Bool]],
  lifts: [[Bool]],
  count: Int,
  pedals: Int,
) {
  require lifts.size == rows.size, every at, lift in lifts { threading.matches(lift, rows[at]) }
  claim if is_fewest(count, lifts, pedals) { is_fewest(count, rows, pedals) }

  picking_leaves_no_more(rows, threading.first_threads, lifts, count, pedals)
}

proof fn picking_leaves_no_more(
  rows: [[Bool]],
  picks: [Size],
  others: [[Bool]],
  count: Int,
  pedals: Int,
) {
  require others.size == rows.size, every at, row in rows { others[at] == picked(row, picks) }
  claim if is_fewest(count, others, pedals) { is_fewest(count, rows, pedals) }

  prove every rival: TieUp {
    if is_fewest(count, others, pedals)
        and rival.ties.size <= pedals
        and can_make_all(rival.ties, rows) {
      count <= rows_needing_two(rival.ties, rows)
    }
  } by {
    narrow = rival.ties.map(tie => picked(tie, picks))
    prove every at in 0..rows.size { can_make(narrow, others[at]) } by {
      picked_is_made(rival.ties, rows[at], picks)
    }
  }
}

pub proof fn no_fewer_by(ties: [[Bool]], rows: [[Bool]], count: Int, pedals: Int) {
  require ties.size <= pedals, can_make_all(ties, rows), is_fewest(count, rows, pedals)
  claim count <= rows_needing_two(ties, rows)
}
