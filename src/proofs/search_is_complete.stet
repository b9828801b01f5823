// Why the search never calls a tie-up impossible when there is one. Suppose that a rival tie-up
// makes every lift. Then some move keeps the draft on course for it, once the rival's unused
// pedals have been renumbered, so the search reaches a finished draft unless it runs out of steps.
part of pedal_search

// The rival makes every lift, and its first pedals lie within the draft's ranges.
spec fn Draft.leads_to(self, ties: [[Bool]], demands: [Demand]) -> Bool {
  @pedals.size <= ties.size
    and rival_can_make_all(ties, demands)
    and (every at, pedal in @pedals { pedal.admits(ties[at]) })
    and every pair in @pairs {
      pair.first < pair.second < @pedals.size
        and pair.demand < demands.size
        and is_rival_union(ties[pair.first], ties[pair.second], demands[pair.demand].frames)
    }
}

spec fn Pedal.admits(self, tie: [Bool]) -> Bool {
  every frame: Int {
    (if @least.has(frame) { is_up(tie, frame) }) and if is_up(tie, frame) { @most.has(frame) }
  }
}

spec fn Move.is_made_by(self, ties: [[Bool]], lift: BitSet) -> Bool {
  @is_within(ties.size) and match self {
    :alone(pedal) => is_rival_union(ties[pedal], ties[pedal], lift)
    :together(first, second) =>
      is_rival_union(ties[first], ties[second], lift) and not rival_can_make_alone(ties, lift)
  }
}

// The draft leads to this rival, and would meet the goal once it got there.
spec fn Draft.is_on_course(
  self,
  ties: [[Bool]],
  demands: [Demand],
  limit: Int,
  goal: Goal,
) -> Bool {
  ties.size <= limit and @leads_to(ties, demands) and @promises(ties, demands, goal)
}

spec fn Draft.can_finish(self, demands: [Demand], limit: Int, goal: Goal) -> Bool {
  opaque
  any rival: TieUp { @is_on_course(rival.ties, demands, limit, goal) }
}

spec fn Draft.can_finish_by(
  self,
  move: Move,
  lift: BitSet,
  demands: [Demand],
  limit: Int,
  goal: Goal,
) -> Bool {
  opaque
  any rival: TieUp {
    @is_on_course(rival.ties, demands, limit, goal) and move.is_made_by(rival.ties, lift)
  }
}

// One frame is never worth two pedals.
spec fn Move.is_worthwhile(self, lift: BitSet) -> Bool {
  self is :alone(_) or any a: Int {
    any b: Int { a != b and lift.has(a) and lift.has(b) }
  }
}

spec fn Draft.offers(self, move: Move, lift: BitSet, limit: Int) -> Bool {
  move.is_within(limit) and @allows(move, lift) and move.is_worthwhile(lift)
}

spec fn Draft.has_way_on(self, lift: BitSet, demands: [Demand], limit: Int, goal: Goal) -> Bool {
  any move: Move {
    @offers(move, lift, limit) and @can_finish_by(move, lift, demands, limit, goal)
  }
}

spec fn swapped(ties: [[Bool]], a: Int, b: Int) -> [[Bool]] {
  require 0 <= a < ties.size, 0 <= b < ties.size

  ties.with_item_at(a, ties[b]).with_item_at(b, ties[a])
}

proof fn unused_pedals_are_alike(draft: Draft, ties: [[Bool]], demands: [Demand], a: Int, b: Int) {
  require draft.leads_to(ties, demands), draft.pedals.size <= a <= b < ties.size
  claim draft.leads_to(swapped(ties, a, b), demands)
  claim every lift: BitSet {
    rival_can_make_alone(swapped(ties, a, b), lift) == rival_can_make_alone(ties, lift)
  }

  claim every goal: Goal {
    if draft.promises(ties, demands, goal) { draft.promises(swapped(ties, a, b), demands, goal) }
  }
}

proof fn way_on_by(
  draft: Draft,
  ties: [[Bool]],
  demands: [Demand],
  lift: BitSet,
  limit: Int,
  goal: Goal,
  move: Move,
) {
  require draft.is_on_course(ties, demands, limit, goal), move.is_made_by(ties, lift)
  require draft.offers(move, lift, limit)
  claim draft.has_way_on(lift, demands, limit, goal)
}

proof fn way_on_alone(
  draft: Draft,
  ties: [[Bool]],
  demands: [Demand],
  lift: BitSet,
  limit: Size,
  goal: Goal,
  pedal: Int,
) {
  require draft.is_on_course(ties, demands, limit, goal)
  require 0 <= pedal < ties.size, is_rival_union(ties[pedal], ties[pedal], lift)
  claim draft.has_way_on(lift, demands, limit, goal)

  next = draft.pedals.size
  if pedal < next {
    way_on_by(draft, ties, demands, lift, limit, goal, :alone(pedal))
  } else {
    unused_pedals_are_alike(draft, ties, demands, next, pedal)
    way_on_by(draft, swapped(ties, next, pedal), demands, lift, limit, goal, :alone(next))
  }
}

proof fn way_on_together(
  draft: Draft,
  ties: [[Bool]],
  demands: [Demand],
  lift: BitSet,
  limit: Size,
  goal: Goal,
  first: Int,
  second: Int,
) {
  require draft.is_on_course(ties, demands, limit, goal)
  require 0 <= first < second < ties.size, is_rival_union(ties[first], ties[second], lift)
  require not rival_can_make_alone(ties, lift)
  require not draft.is_paired(first, second)
  claim draft.has_way_on(lift, demands, limit, goal)

  next = draft.pedals.size
  prove any a: Int {
    any b: Int { a != b and lift.has(a) and lift.has(b) }
  }

  prove if first < next { draft.pedals[first].can_share(lift) }
  if second < next {
    prove draft.pedals[second].can_share(lift)
    way_on_by(draft, ties, demands, lift, limit, goal, :together(first, second))
  } else if first < next {
    unused_pedals_are_alike(draft, ties, demands, next, second)
    way_on_by(
      draft,
      swapped(ties, next, second),
      demands,
      lift,
      limit,
      goal,
      :together(first, next),
    )
  } else {
    once = swapped(ties, next, first)
    unused_pedals_are_alike(draft, ties, demands, next, first)
    unused_pedals_are_alike(draft, once, demands, next + 1, second)
    way_on_by(
      draft,
      swapped(once, next + 1, second),
      demands,
      lift,
      limit,
      goal,
      :together(next, next + 1),
    )
  }
}

proof fn way_on_toward(
  draft: Draft,
  ties: [[Bool]],
  demands: [Demand],
  demand: Size,
  limit: Size,
  goal: Goal,
) {
  require draft.is_on_course(ties, demands, limit, goal), all_differ(demands)
  require demand < demands.size, every pair in draft.pairs { pair.demand != demand }
  claim draft.has_way_on(demands[demand].frames, demands, limit, goal)

  lift = demands[demand].frames
  if ties.find_where(tie => is_rival_union(tie, tie, lift)) is some(pedal) {
    way_on_alone(draft, ties, demands, lift, limit, goal, pedal)
  } else {
    prove every second in 0..ties.size {
      every first in 0..second {
        if is_rival_union(ties[first], ties[second], lift) {
          draft.has_way_on(lift, demands, limit, goal)
        }
      }
    } by {
      way_on_together(draft, ties, demands, lift, limit, goal, first, second)
    }
  }
}

// Whichever demand is settled next, one of the moves that the search tries is a right one.
proof fn some_move_is_right(draft: Draft, demands: [Demand], demand: Size, limit: Size) {
  require all_differ(demands), draft.accounts_for(demands), draft.unsettled.has(demand)
  claim every goal: Goal {
    if draft.can_finish(demands, limit, goal) {
      draft.has_way_on(demands[demand].frames, demands, limit, goal)
    }
  }

  prove every goal: Goal {
    every rival: TieUp {
      if draft.is_on_course(rival.ties, demands, limit, goal) {
        draft.has_way_on(demands[demand].frames, demands, limit, goal)
      }
    }
  } by {
    way_on_toward(draft, rival.ties, demands, demand, limit, goal)
  }
}

spec data Combination { first: Int, second: Int }

// Every way to press one or two of `count` pedals. A pedal that's alone is given twice.
spec fn combinations(count: Int) -> [Combination] {
  claim if count >= 0 { 2 * result.size == count * (count + 1) }
  claim every combination in result { 0 <= combination.first <= combination.second < count }

  if count <= 0 { return [] }
  combinations(count - 1)
    + range_list(0, count).map(first => Combination { first, second: count - 1 })
}

proof fn is_a_combination(count: Int, first: Int, second: Int) {
  require 0 <= first <= second < count
  claim combinations(count).has(Combination { first, second })

  if second < count - 1 {
    is_a_combination(count - 1, first, second)
  } else {
    prove combinations(count)[combinations(count - 1).size + first] == Combination { first, second }
  }
}

spec fn combination_for(ties: [[Bool]], lift: BitSet) -> Int {
  combinations(ties.size).find_where(combination => is_made_with(ties, combination, lift)) else -1
}

spec fn is_made_with(ties: [[Bool]], combination: Combination, lift: BitSet) -> Bool {
  0 <= combination.first <= combination.second < ties.size
    and is_rival_union(ties[combination.first], ties[combination.second], lift)
}

proof fn has_a_combination(ties: [[Bool]], lift: BitSet) {
  require rival_can_make(ties, lift)
  claim 0 <= combination_for(ties, lift) < combinations(ties.size).size
    and is_made_with(ties, combinations(ties.size)[combination_for(ties, lift)], lift)

  prove every second in 0..ties.size {
    every first in 0..=second { combinations(ties.size).has(Combination { first, second }) }
  } by {
    is_a_combination(ties.size, first, second)
  }

  prove any combination in combinations(ties.size) { is_made_with(ties, combination, lift) }
}

proof fn needs_a_combination_for_each(ties: [[Bool]], demands: [Demand], limit: Int) {
  require rival_can_make_all(ties, demands), all_differ(demands), ties.size <= limit
  claim 2 * demands.size <= limit * (limit + 1)

  prove every demand in demands {
    0 <= combination_for(ties, demand.frames) < combinations(ties.size).size
      and is_made_with(
        ties,
        combinations(ties.size)[combination_for(ties, demand.frames)],
        demand.frames,
      )
  } by {
    has_a_combination(ties, demand.frames)
  }

  pigeonhole_in_range(
    demands,
    demand => combination_for(ties, demand.frames),
    0,
    combinations(ties.size).size,
  )
}

proof fn too_few_combinations(demands: [Demand], limit: Int) {
  require all_differ(demands)
  claim if can_be_made(demands, limit) { 2 * demands.size <= limit * (limit + 1) }

  prove every rival: TieUp {
    if rival.ties.size <= limit and rival_can_make_all(rival.ties, demands) {
      2 * demands.size <= limit * (limit + 1)
    }
  } by {
    needs_a_combination_for_each(rival.ties, demands, limit)
  }
}
