// Chooses which frames to tie to each pedal, or says how many pedals the pattern needs.
//
// If she has a pedal for each kind of row, there's nothing to search for. Otherwise these are tried
// in order until one has an answer, with a step limit that's her effort times `steps_per_effort`:
//
//   1. Branch and bound. Only this can show that a tie-up is the best, or that there's none.
//   2. Splitting the frames between her feet, which needs no limit.
//   3. Trial and error.
//   4. Branch and bound again, for `last_try_factor` times as long.
//
// A tie-up that isn't known to be the best is then improved by trial and error, for one more limit.
// If her effort is above 1 and the answer still isn't sure, all that is done again at an effort
// of 1.
part proofs/tie_up, proofs/fewest

import bitset { BitSet }
import ./demand {
  Demand, TieUp, all_differ, can_be_made, is_unbeaten, none_is_empty, rival_can_make_all,
  rival_can_make_alone, rows_alone_in_rival, rows_alone_in_sets, sets_can_make, sets_can_make_all,
  sets_can_make_alone,
}
import ./pedal_search { Outcome, branch_and_bound, split_between_feet }
import ./proofs/counting { counts_no_more }
import ./threading { Lift, Threading }
import ./trial_and_error
import ./treadling {
  Treadling, can_make, can_make_all, has_pedal_for_each, is_union, needs_two, rows_needing_two,
}

// About half a second's work.
const steps_per_effort = 50_000_000
const last_try_factor = 8

// The pattern needs from `at_least` to `enough` pedals. They differ only if a search gave up, and
// then `at_least` may be no more than the loom has.
pub data NoTieUp { at_least: Int, enough: Int }

// Some tie-up with no more pedals than this makes every row, with two pedals at most.
pub spec fn is_enough(rows: [[Bool]], pedals: Int) -> Bool {
  any tie_up: TieUp {
    tie_up.ties.size <= pedals and can_make_all(tie_up.ties, rows)
  }
}

// No tie-up with this many pedals leaves fewer of the rows needing two.
pub spec fn is_fewest(count: Int, rows: [[Bool]], pedals: Int) -> Bool {
  every rival: TieUp {
    if rival.ties.size <= pedals and can_make_all(rival.ties, rows) {
      count <= rows_needing_two(rival.ties, rows)
    }
  }
}

pub spec fn NoTieUp.is_true_of(self, rows: [[Bool]]) -> Bool {
  1 <= @at_least <= @enough and not is_enough(rows, @at_least - 1) and is_enough(rows, @enough)
}

spec fn have_one_size(lifts: [[Bool]]) -> Bool {
  every lift in lifts { lift.size == lifts[0].size }
}

spec fn is_new_kind(rows: [[Bool]], row: Int) -> Bool {
  0 <= row < rows.size
    and rows[row].has(true)
    and every earlier in 0..row { rows[earlier] != rows[row] }
}

// Counts the different rows among the first `count`, apart from one that lifts nothing.
pub spec fn kinds_of_row(rows: [[Bool]], count: Int) -> Int {
  if count <= 0 { return 0 }
  kinds_of_row(rows, count - 1) + Int(is_new_kind(rows, count - 1))
}

// Counts the rows that need each lift. A row that lifts nothing needs no pedal, so it's left out.
fn count_rows(lifts: [Lift]) -> Map<Lift, Int> {
  claim result.size == kinds_of_row(lifts, lifts.size)
  claim every lift: Lift { result.has(lift) == (lift.has(true) and lifts.has(lift)) }
  claim every lift, count in result { count == lifts.count(other => other == lift) }

  var rows = Map<Lift, Int>()
  for row, lift in lifts {
    invariant every seen: Lift {
      rows.has(seen) == (seen.has(true) and lifts[..row].has(seen))
    }

    invariant every seen, count in rows { count == lifts[..row].count(other => other == seen) }

    if lift.has(true) { rows.increment(lift) }
  }

  rows
}

spec fn stands_for(frames: BitSet, lift: [Bool]) -> Bool {
  every frame: Int {
    frames.has(frame) == (0 <= frame < lift.size and lift[frame])
  }
}

fn raised_frames(lift: [Bool]) -> BitSet {
  claim stands_for(result, lift)

  var frames = BitSet.new()
  for frame, is_up in lift {
    if is_up { frames.add(frame) }
  }

  frames
}

// There's a demand for each lift that takes a pedal, and no other.
spec fn are_demands_of(demands: [Demand], lifts: [[Bool]]) -> Bool {
  (every lift in lifts {
    if lift.has(true) {
      any demand in demands { stands_for(demand.frames, lift) }
    }
  })
    and every demand in demands {
      any lift in lifts { lift.has(true) and stands_for(demand.frames, lift) }
    }
}

fn demands_of(rows: Map<Lift, Int>) -> List<Demand> {
  proved require every a in rows.keys() {
    every b in rows.keys() { a.size == b.size }
  }

  claim all_differ(result)
  claim result.size == rows.size
    and every at, demand in result { stands_for(demand.frames, rows.keys()[at]) }
  claim every at, demand in result { rows.get(rows.keys()[at]) == Int(demand.rows) }

  rows.map((lift, count) => Demand { frames: raised_frames(lift), rows: count })
}

// Tries the first three ways to find a tie-up.
fn search(demands: [Demand], pedals: Size, step_limit: Int) -> Outcome {
  proved require none_is_empty(demands) and all_differ(demands)
  claim if result is :found(ties, _) { ties.size <= pedals and sets_can_make_all(ties, demands) }
  claim if result is :impossible { not can_be_made(demands, pedals) }
  claim if result is :found(ties, false) {
    is_unbeaten(rows_alone_in_sets(ties, demands), demands, pedals)
  }

  outcome = branch_and_bound(demands, pedals, step_limit)
  if outcome is not :gave_up { return outcome }
  if split_between_feet(demands, pedals) is some(ties) { return :found(ties, true) }
  if trial_and_error.find(demands, pedals, step_limit) is some(ties) { return :found(ties, true) }

  :gave_up
}

spec fn was_found(demands: [Demand], pedals: Int) -> Bool {
  any ties: List<BitSet> { ties.size == pedals and sets_can_make_all(ties, demands) }
}

spec fn NoTieUp.is_true_of_demands(self, demands: [Demand]) -> Bool {
  @at_least >= 1
    and not can_be_made(demands, @at_least - 1)
    and (@enough == demands.size or (@enough < demands.size and was_found(demands, @enough)))
}

// Bisects between a count that has been tried without success and a pedal for each lift. It
// makes no last try, since that would keep her waiting for a refusal.
fn pedals_needed(demands: [Demand], tried: Size, at_least: Int, step_limit: Int) -> NoTieUp {
  proved require none_is_empty(demands) and all_differ(demands)
  proved require at_least >= 1 and not can_be_made(demands, at_least - 1)
  claim result.is_true_of_demands(demands)

  var needed = NoTieUp { at_least, enough: demands.size }, untried = tried + 1
  while untried < needed.enough {
    count = (untried + needed.enough) / 2
    match search(demands, count, step_limit) {
      :found(ties, _) => needed.enough = ties.size
      :impossible => {
        needed.at_least = count + 1
        untried = count + 1
      }
      :gave_up => untried = count + 1
    }
  }

  needed
}

// If the search was cut short, another tie-up may leave fewer rows needing two pedals.
pub data Choice { treadling: Treadling, was_cut_short: Bool }

// It makes the lifts with her pedals, and no row takes both feet while she has a pedal to spare.
pub spec fn suits(treadling: Treadling, lifts: [Lift], pedals: Int) -> Bool {
  treadling.gives_all(lifts)
    and treadling.is_consistent(lifts)
    and treadling.ties.size <= pedals
    and (treadling.uses_one_at_a_time() or treadling.presses_all(pedals))
}

pub spec fn Choice.is_right(self, lifts: [Lift], pedals: Int) -> Bool {
  suits(@treadling, lifts, pedals)
    and (@was_cut_short or is_fewest(@treadling.two_pedal_rows(), lifts, pedals))
}

// Finds each row's pedals, and leaves the ties as they are.
fn treadling_as_tied(ties: [Lift], lifts: [Lift]) -> Treadling {
  proved require can_make_all(ties, lifts)
  claim never panics

  Treadling.of(ties, lifts) else never
}

// Finds each row's pedals, and then gives any spare pedals to lifts that take two.
fn treadling_with_spares(ties: [Lift], lifts: [Lift], pedals: Size) -> Treadling {
  proved require ties.size <= pedals and can_make_all(ties, lifts)
  claim suits(result, lifts, pedals)
  claim result.two_pedal_rows() <= rows_needing_two(ties, lifts)
  claim if has_pedal_for_each(ties, lifts) { result.uses_one_at_a_time() }

  var pressed = treadling_as_tied(ties, lifts)
  pressed.use_idle_pedals(lifts, pedals)
  pressed
}

// The same, for a tie-up that a search has found, whose ties are sets of frames.
fn treadling_from_sets(
  ties: [BitSet],
  demands: [Demand],
  lifts: [Lift],
  pedals: Size,
) -> Treadling {
  proved require lifts.size > 0 and have_one_size(lifts) and are_demands_of(demands, lifts)
  proved require all_differ(demands) and count_their_rows(demands, lifts)
  proved require ties.size <= pedals and sets_can_make_all(ties, demands)
  claim suits(result, lifts, pedals)
  claim if is_unbeaten(rows_alone_in_sets(ties, demands), demands, pedals) {
    is_fewest(result.two_pedal_rows(), lifts, pedals)
  }

  cut = ties.map(tie => List.filled_by(lifts[0].size, frame => tie.has(frame)))
  proof still_make_all(cut, ties, demands, lifts)
  proof unbeaten_is_fewest(cut, ties, demands, lifts, pedals)
  treadling_with_spares(cut, lifts, pedals)
}

// Tie-ups are compared as she'd get them, since spare pedals may have saved some rows by then. The
// earlier one stays unless it's beaten.
fn better_of(take earlier: Treadling?, take later: Treadling) -> Treadling {
  kept = take earlier else return later
  if later.two_pedal_rows() < kept.two_pedal_rows() { later } else { kept }
}

// Goes through the list at the top of this file, and keeps the best tie-up that it comes to.
fn choose_by_search(
  demands: [Demand],
  lifts: [Lift],
  pedals: Size,
  effort: u32,
  usual_steps: Int,
) -> Choice {
  proved require lifts.size > 0 and have_one_size(lifts) and are_demands_of(demands, lifts)
  proved require none_is_empty(demands) and all_differ(demands) and count_their_rows(demands, lifts)
  proved require demands.size > pedals
  claim if succeeds { result.is_right(lifts, pedals) }
  claim if fails NoTieUp(needed) { needed.is_true_of_demands(demands) }

  // A longer search may end on a worse tie-up than a shorter one, so the usual one is run as well.
  her_steps = Int(effort) * usual_steps
  step_limits: List<Int> = if effort > 1 { [her_steps, usual_steps] } else { [her_steps] }
  var best: Treadling? = none
  for step_limit in step_limits {
    invariant if best is some(treadling) { suits(treadling, lifts, pedals) }

    // Trial and error is no good at a very regular tie-up, such as a twill sampler's, which branch
    // and bound often comes to soon after its limit.
    var outcome = search(demands, pedals, step_limit)
    if outcome is :gave_up {
      outcome = branch_and_bound(demands, pedals, last_try_factor * step_limit)
    }

    match outcome {
      :found(ties, was_cut_short) => {
        treadling = better_of(best, treadling_from_sets(ties, demands, lifts, pedals))

        // Nothing beats a search that finished. If an earlier tie-up was kept, it's just as good,
        // so she needs no warning even though its own search was cut short.
        if not was_cut_short { return Choice { treadling, was_cut_short: false } }

        improved = trial_and_error.improve(ties, demands, pedals, step_limit)
        best = better_of(treadling, treadling_from_sets(improved, demands, lifts, pedals))
      }
      :impossible => fail pedals_needed(demands, pedals, pedals + 1, her_steps)
      :gave_up => {}
    }
  }

  treadling = best else fail pedals_needed(demands, pedals, 1, her_steps)
  Choice { treadling, was_cut_short: true }
}

// Gives each kind of row its own pedal if there are enough, and otherwise searches. Tests pass a
// small `usual_steps`, to cut the search short.
pub fn choose(
  lifts: [Lift],
  pedals: Size,
  effort: u32 = 1,
  usual_steps: Int = steps_per_effort,
) -> Choice {
  proved require have_one_size(lifts)
  claim if succeeds { result.is_right(lifts, pedals) }
  claim if kinds_of_row(lifts, lifts.size) <= pedals {
    succeeds and result.treadling.uses_one_at_a_time()
  }

  claim if fails NoTieUp(needed) {
    needed.is_true_of(lifts) and needed.enough <= kinds_of_row(lifts, lifts.size)
  }

  rows = count_rows(lifts)
  if rows.size <= pedals {
    return Choice {
      treadling: treadling_with_spares(rows.keys(), lifts, pedals),
      was_cut_short: false,
    }
  }

  demands = demands_of(rows)
  proof rows_are_counted(demands, rows.keys(), lifts)
  proof one_each_is_enough(rows.keys(), lifts)
  proof demands_stand_for_lifts(demands, lifts)
  choose_by_search(demands, lifts, pedals, effort, usual_steps)
}
