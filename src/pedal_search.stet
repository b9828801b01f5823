// Looks for a tie-up that has fewer pedals than there are lifts, so that some lifts take two
// pedals.
//
// No quick way to do that is known, so this is a branch-and-bound search with a limit on its work.
// It gives each lift a pedal or a pair in turn, and keeps a range of possible ties for each pedal.
// There's also a shortcut, `split_between_feet`. tie_up.stet decides when each is tried.
part proofs/search_is_sound, proofs/search_is_complete, proofs/search_is_best

import bitset { BitSet }
import ./demand {
  Demand, TieUp, all_differ, can_be_made, is_rival_union, is_set_union, is_unbeaten, is_up,
  none_is_empty, rival_can_make, rival_can_make_all, rival_can_make_alone, rows_alone_in_rival,
  rows_alone_in_sets, sets_can_make, sets_can_make_all, sets_can_make_alone,
}

// If the search was cut short, another tie-up may leave fewer rows needing two pedals.
pub type Outcome = found(ties: List<BitSet>, was_cut_short: Bool) | impossible | gave_up

// `most` is the frames that all of this pedal's lifts have. `least` is those that some lift can
// only get from this pedal.
type Pedal { least: BitSet, most: BitSet }

type Move = alone(Size) | together(Size, Size)

spec fn Move.is_within(self, pedal_limit: Int) -> Bool {
  match self {
    :alone(pedal) => pedal < pedal_limit
    :together(first, second) => first < pedal_limit and second < pedal_limit
  }
}

type Pair { first: Size, second: Size, demand: Size }

// A tie-up in the making. Tying each pedal to its `most` makes every lift that has been settled.
type Draft {
  pedals: List<Pedal> = [],
  pairs: List<Pair> = [],
  unsettled: List<Size>,  // positions of demands
  one_pedal_rows: Int = 0,
}

fn has_one_frame(lift: BitSet) -> Bool {
  claim if result {
    every a: Int {
      every b: Int {
        if lift.has(a) and lift.has(b) { a == b }
      }
    }
  }

  lift.first_from(0) is some(first) and lift.first_from(first + 1) is none
}

// Lists the ways to make a lift that don't spoil a settled one. Pedals that aren't in use yet are
// all alike, so only the next one or two are tried. Moves with one pedal come first.
fn Draft.moves(self, lift: BitSet, pedal_limit: Size, edit steps: Int) -> List<Move> {
  claim if @pedals.size <= pedal_limit {
    every move in result { move.is_within(pedal_limit) }
  }

  claim every move in result { @allows(move, lift) }
  claim steps >= old steps
  claim if @pedals.size <= pedal_limit {
    (result.first() is some(:alone(_))) == @can_be_alone(lift, pedal_limit)
  }

  claim every move: Move {
    if @offers(move, lift, pedal_limit) { result.has(move) }
  }

  next = @pedals.size
  var moves = List<Move>(), partners = List<Size>()
  for at, pedal in @pedals {
    invariant every partner in partners { partner < at and @pedals[partner].can_share(lift) }
    invariant every b in 0..partners.size {
      every a in 0..b { partners[a] < partners[b] }
    }

    invariant every done in 0..at {
      (if @allows(:alone(done), lift) { moves.has(:alone(done)) })
        and if @pedals[done].can_share(lift) { partners.has(done) }
    }

    invariant every move in moves { move is :alone(_) }

    if not lift.has_all(pedal.least) { continue }
    if pedal.most.has_all(lift) { moves.push(:alone(at)) }

    // A pair is pointless if one of its pedals makes the whole lift.
    if not pedal.least.has_all(lift) { partners.push(at) }
  }

  steps += 1 + next + partners.size * partners.size
  if next < pedal_limit { moves.push(:alone(next)) }
  if has_one_frame(lift) { return moves }

  spec singles = moves
  for at, first in partners {
    invariant every move in singles { moves.has(move) }
    invariant every a in 0..at {
      every b in a + 1..partners.size {
        if @allows(:together(partners[a], partners[b]), lift) {
          moves.has(:together(partners[a], partners[b]))
        }
      }
    }

    var missing = copy lift
    missing.remove_all(@pedals[first].most)
    for second in partners[at + 1..] {
      if @pedals[second].most.has_all(missing) and not @has_pair(first, second) {
        moves.push(:together(first, second))
      }
    }
  }

  prove every move: Move {
    if @offers(move, lift, pedal_limit) and not (move is :together(_, second) and second >= next) {
      moves.has(move)
    }
  }

  if next < pedal_limit {
    for at, first in partners {
      invariant every done in partners[..at] { moves.has(:together(done, next)) }

      moves.push(:together(first, next))
    }
  }

  if next + 1 < pedal_limit { moves.push(:together(next, next + 1)) }
  moves
}

fn Draft.has_pair(self, first: Size, second: Size) -> Bool {
  @pairs.any(pair => pair.first == first and pair.second == second)
}

fn Draft.keep_within(edit self, pedal: Size, lift: BitSet) {
  if pedal == @pedals.size {
    @pedals.push(Pedal { least: BitSet.new(), most: lift })
  } else {
    @pedals[pedal].most.retain_all(lift)
  }
}

// What one pedal of a pair can't raise, the other has to.
fn Draft.make_up_for(edit self, pedal: Size, partner: Size, lift: BitSet) {
  var missing = copy lift
  missing.remove_all(@pedals[partner].most)
  @pedals[pedal].least.add_all(missing)
}

// Has each pedal keep the frames that some pair relies on it for.
fn Draft.tighten(edit self, demands: [Demand]) {
  proved require @pairs_add_up(demands)
  claim @one_pedal_rows == old @one_pedal_rows
  claim @pairs == old @pairs and @unsettled == old @unsettled and @pedals.size == old @pedals.size
  claim every at, pedal in @pedals {
    identical(pedal.most, (old @pedals)[at].most) and every frame: Int {
      pedal.least.has(frame)
        == ((old @pedals)[at].least.has(frame)
          or any pair in @pairs { (old self).relies_on(demands, pair, at, frame) })
    }
  }

  for done, pair in copy @pairs {
    invariant every at, pedal in @pedals {
      identical(pedal.most, (old @pedals)[at].most) and every frame: Int {
        pedal.least.has(frame)
          == ((old @pedals)[at].least.has(frame)
            or any earlier in 0..done { (old self).relies_on(demands, @pairs[earlier], at, frame) })
      }
    }

    @make_up_for(pair.first, pair.second, demands[pair.demand].frames)
    @make_up_for(pair.second, pair.first, demands[pair.demand].frames)
  }
}

fn Draft.settle(edit self, demands: [Demand], demand: Size, move: Move) {
  proved require @is_sound(demands) and @unsettled.has(demand)
  proved require @allows(move, demands[demand].frames)
  claim @is_sound(demands)
  claim every rival: TieUp {
    if (old self).leads_to(rival.ties, demands)
        and move.is_made_by(rival.ties, demands[demand].frames) {
      @leads_to(rival.ties, demands)
    }
  }

  claim @follows(old self, demands, demand, move)

  claim every limit: Int {
    if old @pedals.size <= limit and move.is_within(limit) { @pedals.size <= limit }
  }

  lift = demands[demand].frames
  @unsettled.retain(other => other != demand)
  match move {
    :alone(pedal) => {
      @keep_within(pedal, lift)
      @pedals[pedal].least = lift
      @one_pedal_rows += demands[demand].rows
    }
    :together(first, second) => {
      @keep_within(first, lift)
      @keep_within(second, lift)
      @pairs.push(Pair { first, second, demand })
    }
  }

  prove @is_consistent(demands)
  @tighten(demands)
}

type Search {
  demands: [Demand],
  pedal_limit: Size,
  step_limit: Int,
  steps: Int = 0,
  best: Draft? = none,
}
  claim if @best is some(best) {
    best.pedals.size <= @pedal_limit
      and best.is_sound(@demands)
      and best.unsettled.size == 0
      and best.keeps_count(@demands)
  }

spec fn Search.has_reached(self, rows: Int) -> Bool {
  @best is some(best) and best.one_pedal_rows >= rows
}

fn sum_of_largest(take gains: List<Int>, count: Int) -> Int {
  proved require every gain in gains { gain >= 0 }
  claim if gains.size == 0 { result == 0 }
  claim is_sum_of_largest(result, old gains, count)

  spec unsorted = gains
  gains.sort()
  proof largest_come_last(gains, unsorted, count)
  gains.last_items(count).sum()
}

// Settles the lift with the fewest moves first, so that a dead end shows early.
fn Search.explore(edit self, draft: Draft) {
  proved require draft.pedals.size <= @pedal_limit and draft.is_sound(@demands)
  proved require all_differ(@demands) and draft.keeps_count(@demands)
  claim @pedal_limit == old @pedal_limit and identical(@demands, old @demands)
  claim @step_limit == old @step_limit and @steps >= old @steps
  claim if old @best is some(before) { @has_reached(before.one_pedal_rows) }

  // However well the draft can be finished, a tie-up as good is found unless the steps run out.
  claim every goal: Goal {
    if draft.can_finish(@demands, @pedal_limit, goal) {
      @has_reached(goal.rows) or @steps > @step_limit
    }
  }

  var tightest: (Size, List<Move>)? = none
  var gains = List<Int>()
  for at, demand in draft.unsettled {
    invariant at == 0 or tightest is not none
    invariant gains == draft.gains_among(draft.unsettled[..at], @demands, @pedal_limit)
    invariant if tightest is some((chosen, fewest)) {
      every goal: Goal {
        if draft.can_finish(@demands, @pedal_limit, goal) {
          any move in fewest {
            draft.can_finish_by(move, @demands[chosen].frames, @demands, @pedal_limit, goal)
          }
        }
      }
    }

    invariant if tightest is some((chosen, fewest)) {
      draft.unsettled.has(chosen) and every move in fewest {
        move.is_within(@pedal_limit) and draft.allows(move, @demands[chosen].frames)
      }
    }

    moves = draft.moves(@demands[demand].frames, @pedal_limit, edit @steps)
    proof some_move_is_right(draft, @demands, demand, @pedal_limit)
    if moves.is_empty() { return }
    if moves[0] is :alone(_) { gains.push(@demands[demand].rows) }
    if tightest is some((_, fewest)) and fewest.size <= moves.size { continue }
    tightest = (demand, moves)
  }

  // At best, each pedal that makes no lift alone yet takes one of the commonest that still could.
  alone_count = @demands.size - draft.unsettled.size - draft.pairs.size
  hope = draft.one_pedal_rows + sum_of_largest(gains, @pedal_limit - alone_count)
  proof hope_is_high_enough(draft, @demands, @pedal_limit, hope)
  if @best is some(best) and hope <= best.one_pedal_rows { return }

  (demand, moves) = tightest else {
    @best = draft
    return
  }

  for at, move in moves {
    invariant every done in moves[..at] {
      every goal: Goal {
        if draft.can_finish_by(done, @demands[demand].frames, @demands, @pedal_limit, goal) {
          @has_reached(goal.rows) or @steps > @step_limit
        }
      }
    }

    if @steps > @step_limit { return }
    var next = copy draft
    next.settle(@demands, demand, move)
    proof count_is_kept(draft, next, @demands, demand, move)
    proof goal_is_kept(draft, next, @demands, demand, move, @pedal_limit)
    @explore(next)
  }
}

// The weavers' own shortcut: one foot works the frames before some point, and the other the rest.
// It suits patterns that lie side by side, which can be too large to search. Returns the split that
// takes the fewest pedals, since any that are left over can make lifts alone.
pub fn split_between_feet(demands: [Demand], pedal_limit: Size) -> List<BitSet>? {
  proved require none_is_empty(demands)
  claim if result is some(ties) {
    ties.size <= pedal_limit and sets_can_make_all(ties, demands)
  }

  var all_frames = BitSet.new(), best: List<BitSet>? = none
  for demand in demands { all_frames.add_all(demand.frames) }
  for last_in_front in all_frames.list() {
    var ties = Set<List<Size>>()
    for at, demand in demands {
      invariant every done in demands[..at] { has_halves(ties, done.frames) }

      frames = demand.frames.list()
      front = frames.filter(lifted => lifted <= last_in_front)
      back = frames.filter(lifted => lifted > last_in_front)
      if not front.is_empty() { ties.add(front) }
      if not back.is_empty() { ties.add(back) }
      prove are_halves(front, back, demand.frames)
      prove not front.is_empty() or not back.is_empty()
      prove if front.is_empty() { are_halves(back, back, demand.frames) and ties.has(back) }
      prove if back.is_empty() { are_halves(front, front, demand.frames) and ties.has(front) }
      prove has_halves(ties, demand.frames)

      if ties.size > pedal_limit { break }
    }

    if best is some(fewest) and fewest.size <= ties.size { continue }
    if ties.size <= pedal_limit { best = ties.keys().map(tie => BitSet.of(tie)) }
  }

  best
}

// Finds the tie-up that leaves the fewest rows needing two pedals, or the best that it has seen
// when it runs out of steps.
pub fn branch_and_bound(demands: [Demand], pedal_limit: Size, step_limit: Int) -> Outcome {
  proved require all_differ(demands)
  claim if result is :found(ties, _) {
    ties.size <= pedal_limit and sets_can_make_all(ties, demands)
  }

  claim if result is :impossible { not can_be_made(demands, pedal_limit) }
  claim if result is :found(ties, false) {
    is_unbeaten(rows_alone_in_sets(ties, demands), demands, pedal_limit)
  }

  // Each lift needs a pedal or a pair to itself.
  proof too_few_combinations(demands, pedal_limit)
  if pedal_limit * (pedal_limit + 1) / 2 < demands.size { return :impossible }

  ordered = demands.sorted_by(demand => (demand.frames.count(), -demand.rows))
  var state = Search { demands: ordered, pedal_limit, step_limit }
  blank = Draft { unsettled: List.filled_by(demands.size, at => Size(at)) }
  proof blank_leads_anywhere(blank, demands, ordered, pedal_limit)
  state.explore(blank)
  if state.best is some(best) {
    ties = best.pedals.map(pedal => pedal.most)

    // A finished draft makes every lift, whatever their order.
    proof finished_makes_all(best, ties, demands, ordered)
    proof finished_count_is_true(best, ties, demands, ordered)
    return :found(ties, state.steps > step_limit)
  }

  if state.steps <= step_limit { :impossible } else { :gave_up }
}
