// Why a search that isn't cut short finds the most rows that can take one pedal. A draft that's on
// course for a rival promises as many such rows as the rival has. The right move keeps that
// promise, and the bound never hopes for less, so the draft is only dropped for one that's as good.
part of pedal_search

// How many rows are to take one pedal. In a record, the number has no limit.
spec data Goal { rows: Int }

spec fn rows_at(demands: [Demand], at: Int) -> Int {
  claim result >= 0

  if 0 <= at < demands.size { demands[at].rows } else { 0 }
}

spec fn is_made_alone(ties: [[Bool]], demands: [Demand], at: Int) -> Bool {
  0 <= at < demands.size and rival_can_make_alone(ties, demands[at].frames)
}

// Of the demands at these positions, how many the rival makes with one pedal, and their rows.
spec fn lifts_alone(positions: [Size], ties: [[Bool]], demands: [Demand]) -> Int {
  positions.count(at => is_made_alone(ties, demands, at))
}

spec fn rows_alone(positions: [Size], ties: [[Bool]], demands: [Demand]) -> Int {
  positions.sum(at => if is_made_alone(ties, demands, at) { rows_at(demands, at) } else { 0 })
}

spec fn Draft.alone_count(self, demands: [Demand]) -> Int {
  demands.size - @unsettled.size - @pairs.size
}

// Settling the rest as the rival does would reach the goal, with a pedal for each lift that's
// alone.
spec fn Draft.promises(self, ties: [[Bool]], demands: [Demand], goal: Goal) -> Bool {
  goal.rows <= @one_pedal_rows + rows_alone(@unsettled, ties, demands)
    and @alone_count(demands) + lifts_alone(@unsettled, ties, demands) <= ties.size
}

spec fn Draft.rows_settled_alone(self, demands: [Demand], at: Int) -> Int {
  is_alone = (every other in @unsettled { other != at })
    and every pair in @pairs { pair.demand != at }
  if is_alone { rows_at(demands, at) } else { 0 }
}

spec fn Draft.keeps_count(self, demands: [Demand]) -> Bool {
  @unsettled.all_distinct(at => at)
    and @one_pedal_rows == range_list(0, demands.size).sum(at => @rows_settled_alone(demands, at))
}

// What settling a demand does to the lists and the count.
spec fn Draft.follows(self, before: Draft, demands: [Demand], demand: Size, move: Move) -> Bool {
  @unsettled == before.unsettled.filter(other => other != demand) and match move {
    :alone(_) =>
      @pairs == before.pairs and @one_pedal_rows == before.one_pedal_rows + rows_at(demands, demand)
    :together(first, second) => @pairs == before.pairs + [Pair { first, second, demand }]
      and @one_pedal_rows == before.one_pedal_rows
  }
}

proof fn count_is_kept(draft: Draft, next: Draft, demands: [Demand], demand: Size, move: Move) {
  require draft.accounts_for(demands), draft.keeps_count(demands), draft.unsettled.has(demand)
  require next.follows(draft, demands, demand, move)
  claim next.keeps_count(demands)

  sum_differs_at(
    range_list(0, demands.size),
    demand,
    at => draft.rows_settled_alone(demands, at),
    at => next.rows_settled_alone(demands, at),
  )
}

proof fn one_fewer(positions: [Size], gone: Size, ties: [[Bool]], demands: [Demand]) {
  require positions.all_distinct(at => at), positions.has(gone)

  spec rest = positions.filter(other => other != gone)
  claim rest.size == positions.size - 1
  claim lifts_alone(rest, ties, demands)
    == lifts_alone(positions, ties, demands) - Int(is_made_alone(ties, demands, gone))
  claim rows_alone(rest, ties, demands)
    == rows_alone(positions, ties, demands)
      - if is_made_alone(ties, demands, gone) { rows_at(demands, gone) } else { 0 }

  if positions[positions.size - 1] != gone {
    one_fewer(positions[..positions.size - 1], gone, ties, demands)
  }
}

proof fn goal_is_kept(
  draft: Draft,
  next: Draft,
  demands: [Demand],
  demand: Size,
  move: Move,
  limit: Int,
) {
  require demand < demands.size, draft.unsettled.all_distinct(at => at), draft.unsettled.has(demand)
  require next.follows(draft, demands, demand, move)
  require every rival: TieUp {
    if draft.leads_to(rival.ties, demands) and move.is_made_by(rival.ties, demands[demand].frames) {
      next.leads_to(rival.ties, demands)
    }
  }

  claim every goal: Goal {
    if draft.can_finish_by(move, demands[demand].frames, demands, limit, goal) {
      next.can_finish(demands, limit, goal)
    }
  }

  prove every goal: Goal {
    every rival: TieUp {
      if draft.is_on_course(rival.ties, demands, limit, goal)
          and move.is_made_by(rival.ties, demands[demand].frames) {
        next.is_on_course(rival.ties, demands, limit, goal)
      }
    }
  } by {
    one_fewer(draft.unsettled, demand, rival.ties, demands)
  }
}

spec fn Draft.can_be_alone(self, lift: BitSet, limit: Int) -> Bool {
  @pedals.size < limit
    or any pedal in @pedals { is_inside(pedal.least, lift) and is_inside(lift, pedal.most) }
}

// The rows of each of these demands that could still have a pedal to itself.
spec fn Draft.gains_among(self, positions: [Size], demands: [Demand], limit: Int) -> [Int] {
  claim every gain in result { gain >= 0 }

  last = positions.last() else return []
  is_open = last < demands.size and @can_be_alone(demands[last].frames, limit)
  @gains_among(positions[..positions.size - 1], demands, limit)
    + if is_open { [rows_at(demands, last)] } else { [] }
}

spec fn excess(gains: [Int], bar: Int) -> Int { gains.sum(gain => max(gain - bar, 0)) }

// The largest gains all reach some bar, and the others don't pass it.
spec fn is_sum_of_largest(total: Int, gains: [Int], count: Int) -> Bool {
  any bar: Int { bar >= 0 and total == count * bar + excess(gains, bar) }
}

proof fn all_pass(gains: [Int], bar: Int) {
  require every gain in gains { gain >= bar }
  claim gains.sum() == gains.size * bar + excess(gains, bar)

  if gains.size > 0 { all_pass(gains[..gains.size - 1], bar) }
}

proof fn largest_come_last(sorted: [Int], gains: [Int], count: Int) {
  require is_permutation(gains, sorted), sorted.is_sorted(), every gain in gains { gain >= 0 }
  claim if count >= 0 {
    is_sum_of_largest(sorted[max(sorted.size - count, 0)..].sum(), gains, count)
  }

  if count >= 0 {
    cut = max(sorted.size - count, 0)
    bar = if cut == 0 { 0 } else { sorted[cut - 1] }
    all_pass(sorted[cut..], bar)
    sum_bounds(sorted[..cut], gain => max(gain - bar, 0), 0, 0)
    permutation_sum(gains, sorted, gain => max(gain - bar, 0))
  }
}

proof fn gains_cover(
  draft: Draft,
  positions: [Size],
  ties: [[Bool]],
  demands: [Demand],
  limit: Int,
  bar: Int,
) {
  require ties.size <= limit, draft.leads_to(ties, demands)
  claim rows_alone(positions, ties, demands)
    <= lifts_alone(positions, ties, demands) * bar
      + excess(draft.gains_among(positions, demands, limit), bar)

  if positions.last() is some(last) {
    gains_cover(draft, positions[..positions.size - 1], ties, demands, limit, bar)
  }
}

proof fn hope_is_high_enough(draft: Draft, demands: [Demand], limit: Int, hope: Int) {
  spec gains = draft.gains_among(draft.unsettled, demands, limit)
  spec spare = limit - draft.alone_count(demands)

  require is_sum_of_largest(hope - draft.one_pedal_rows, gains, spare)

  claim every goal: Goal {
    if draft.can_finish(demands, limit, goal) { goal.rows <= hope }
  }

  prove every bar: Int {
    every goal: Goal {
      every rival: TieUp {
        if bar >= 0 and draft.is_on_course(rival.ties, demands, limit, goal) {
          goal.rows <= draft.one_pedal_rows + spare * bar + excess(gains, bar)
        }
      }
    }
  } by {
    gains_cover(draft, draft.unsettled, rival.ties, demands, limit, bar)
  }
}

spec fn pedal_for(ties: [[Bool]], demands: [Demand], at: Int) -> Int {
  if not 0 <= at < demands.size { return -1 }
  ties.find_where(tie => is_rival_union(tie, tie, demands[at].frames)) else -1
}

proof fn blank_leads_to(blank: Draft, ties: [[Bool]], demands: [Demand]) {
  require blank.is_blank(demands), all_differ(demands), rival_can_make_all(ties, demands)
  claim blank.leads_to(ties, demands)
    and blank.promises(ties, demands, Goal { rows: rows_alone_in_rival(ties, demands) })

  // Different lifts can't have the same pedal to themselves.
  alone = blank.unsettled.filter(at => is_made_alone(ties, demands, at))
  pigeonhole_in_range(alone, at => pedal_for(ties, demands, at), 0, ties.size)
}

spec fn Draft.is_blank(self, demands: [Demand]) -> Bool {
  @pedals.size == 0
    and @pairs.size == 0
    and @one_pedal_rows == 0
    and @unsettled.size == demands.size
    and every at, demand in @unsettled { demand == at }
}

proof fn blank_leads_anywhere(blank: Draft, demands: [Demand], ordered: [Demand], limit: Int) {
  require blank.is_blank(ordered), all_differ(ordered), is_permutation(demands, ordered)
  claim blank.keeps_count(ordered)
  claim every rival: TieUp {
    if rival.ties.size <= limit and rival_can_make_all(rival.ties, demands) {
      blank.can_finish(ordered, limit, Goal { rows: rows_alone_in_rival(rival.ties, demands) })
    }
  } by {
    prove rows_alone_in_rival(rival.ties, demands) == rows_alone_in_rival(rival.ties, ordered)
    blank_leads_to(blank, rival.ties, ordered)
  }
}

proof fn counted_rows_are_alone(draft: Draft, ties: [BitSet], demands: [Demand], count: Int) {
  require 0 <= count <= demands.size,
    every at, demand in demands {
      draft.rows_settled_alone(demands, at) == 0 or sets_can_make_alone(ties, demand.frames)
    }

  claim range_list(0, count).sum(at => draft.rows_settled_alone(demands, at))
    <= rows_alone_in_sets(ties, demands[..count])

  if count > 0 { counted_rows_are_alone(draft, ties, demands, count - 1) }
}

proof fn finished_count_is_true(
  draft: Draft,
  ties: [BitSet],
  demands: [Demand],
  ordered: [Demand],
) {
  require draft.is_sound(ordered), draft.unsettled.size == 0, is_permutation(demands, ordered)
  require draft.keeps_count(ordered), ties.size == draft.pedals.size
  require every at, tie in ties { identical(tie, draft.pedals[at].most) }
  claim draft.one_pedal_rows <= rows_alone_in_sets(ties, demands)

  counted_rows_are_alone(draft, ties, ordered, ordered.size)
}
