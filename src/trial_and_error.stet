// Looks for a tie-up that works, or for a better one, by retying one pedal at a time.
//
// It can't show that there's none, or that one is the best. But it does well on many patterns that
// are too large for `pedal_search` to get through.
import bitset { BitSet }
import random
import ./demand { Demand, sets_can_make, sets_can_make_all }

// The lifts that a tie-up can't make yet, and how many of their frames it leaves down in all.
data Shortfall { demands: List<Size> = [], frames: Int = 0 }

// Lists the pedals that raise some of this lift's frames, and no others.
fn pedals_within(ties: [BitSet], lift: BitSet, edit pedals: List<Size>) {
  pedals.clear()
  for pedal, tie in ties {
    if lift.has_all(tie) and not tie.is_empty() { pedals.push(pedal) }
  }
}

fn shortfall_of(ties: [BitSet], demands: [Demand], edit steps: Int) -> Shortfall {
  sizes = ties.map(tie => tie.count())
  var shortfall = Shortfall {}, usable = List<Size>()
  for at, demand in demands {
    pedals_within(ties, demand.frames, edit usable)
    steps += ties.size + usable.size * usable.size

    var most_raised = 0
    for place, a in usable {
      for b in usable[place..] {
        most_raised = max(most_raised, sizes[a] + sizes[b] - ties[a].count_shared(ties[b]))
      }
    }

    left_down = demand.frames.count() - most_raised
    if left_down > 0 { shortfall.demands.push(at) }
    shortfall.frames += left_down
  }

  shortfall
}

// Proposes a new tie for one pedal, so that it can help to make this lift.
fn propose(
  ties: [BitSet],
  pedal: Size,
  lift: BitSet,
  demands: [Demand],
  edit rng: random.Rng,
) -> BitSet {
  var core = copy lift
  match rng.below(3) {
    0 => core.retain_all(ties[pedal])
    1 => core.retain_all(demands[rng.below(demands.size)].frames)
    else => {
      var partners = List<Size>()
      pedals_within(ties, lift, edit partners)
      if rng.choice(partners) is some(partner) { core.remove_all(ties[partner]) }
    }
  }

  // It costs nothing to raise as well the frames that always go up with those.
  var tie = copy lift
  for demand in demands {
    if demand.frames.has_all(core) { tie.retain_all(demand.frames) }
  }

  tie
}

// The chance of keeping a change for each frame that it loses, which gets it out of a dead end.
const leniency = 1.0 / 3.0

fn is_made(ties: [BitSet], lift: BitSet) -> Bool {
  claim if result { sets_can_make(ties, lift) }

  for a in ties {
    if not lift.has_all(a) { continue }
    var missing = copy lift
    missing.remove_all(a)
    for b in ties {
      if lift.has_all(b) and b.has_all(missing) { return true }
    }
  }

  false
}

fn makes_every_lift(ties: [BitSet], demands: [Demand]) -> Bool {
  claim if result { sets_can_make_all(ties, demands) }

  demands.all(demand => is_made(ties, demand.frames))
}

// The seed is fixed, so a number of pedals that a refusal calls enough works on her next run too.
pub fn find(demands: [Demand], pedals: Size, step_limit: Int) -> List<BitSet>? {
  claim if result is some(ties) { ties.size == pedals and sets_can_make_all(ties, demands) }

  var rng = random.new(1), steps = 0, ties = List.filled(pedals, BitSet.new())
  var shortfall = shortfall_of(ties, demands, edit steps)
  while pedals > 0 and steps <= step_limit and rng.choice(shortfall.demands) is some(unmade) {
    pedal = rng.below(pedals)
    tie = propose(ties, pedal, demands[unmade].frames, demands, edit rng)
    former = replace(edit ties[pedal], tie)
    tried = shortfall_of(ties, demands, edit steps)
    loss = tried.frames - shortfall.frames
    if loss <= 0 or rng.chance(leniency.powi(loss)) {
      shortfall = tried
    } else {
      ties[pedal] = former
    }
  }

  if not makes_every_lift(ties, demands) { return none }

  // Unties each pedal that the others can do without, so that it's free to make a lift alone.
  for pedal in 0..pedals {
    var fewer = copy ties
    fewer[pedal].clear()
    if makes_every_lift(fewer, demands) { ties = fewer }
  }

  ties
}

// How a tie-up meets the demands, which are given by their positions.
data Survey {
  unmade: List<Size> = [],
  doubled: List<Size> = [],  // these take two pedals
  losses: List<Int>,         // what it would cost to do without each pedal
}

// Losing a pedal costs the rows that it makes alone, and the penalty of each lift that needs it.
fn survey_of(ties: [BitSet], demands: [Demand], penalties: [Int], edit steps: Int) -> Survey {
  sizes = ties.map(tie => tie.count())
  var survey = Survey { losses: List.filled(ties.size, 0) }
  var usable = List<Size>(), ways = List<(Size, Size)>()
  for at, demand in demands {
    pedals_within(ties, demand.frames, edit usable)
    steps += ties.size + usable.size * usable.size

    wanted = demand.frames.count()
    ways.clear()
    for place, a in usable {
      for b in usable[place..] {
        if sizes[a] + sizes[b] - ties[a].count_shared(ties[b]) == wanted { ways.push((a, b)) }
      }
    }

    if ways.is_empty() {
      survey.unmade.push(at)
      continue
    }

    if not ways.any(((a, b)) => a == b) { survey.doubled.push(at) }
    for pedal in usable {
      if sizes[pedal] == wanted { survey.losses[pedal] += demand.rows }
      if ways.all(((a, b)) => pedal == a or pedal == b) { survey.losses[pedal] += penalties[at] }
    }
  }

  survey
}

// Looks for a tie-up that leaves fewer rows needing two pedals, and returns `start` if it finds
// none. Each turn adds a pedal, and drops the old one that will be missed least. That may leave
// some lifts unmade, and their penalties then grow until it's worth making them again.
pub fn improve(start: [BitSet], demands: [Demand], pedals: Size, step_limit: Int) -> List<BitSet> {
  proved require start.size <= pedals and sets_can_make_all(start, demands)
  claim result.size <= pedals and sets_can_make_all(result, demands)

  all_rows = demands.sum(demand => demand.rows)
  unit = all_rows.ceil_div(demands.size)
  var rng = random.new(1), steps = 0, penalties = List.filled(demands.size, unit)
  var best = copy start, fewest = all_rows + 1, ties = copy start
  ties.grow_to(pedals, BitSet.new())
  while steps <= step_limit {
    survey = survey_of(ties, demands, penalties, edit steps)
    if rng.choice(survey.unmade) is some(unmade) {
      for at in survey.unmade { penalties[at] += unit }
      lift = demands[unmade].frames
      ties.push(
        if rng.below(4) == 0 {
          lift
        } else {
          propose(ties, rng.below(pedals), lift, demands, edit rng)
        }
      )
    } else {
      rows = survey.doubled.sum(at => demands[at].rows)
      if rows < fewest and makes_every_lift(ties, demands) { (best, fewest) = (ties, rows) }
      for edit penalty in penalties { penalty = max(penalty - unit, unit) }
      doubled = rng.choice(survey.doubled) else break
      ties.push(demands[doubled].frames)
    }

    losses = survey_of(ties, demands, penalties, edit steps).losses
    dropped = List
        .filled_by(pedals, pedal => (losses[pedal], rng.below(pedals)))
        .find_min_by(key => key)
      else panic("a tie-up that's found has a pedal")
    _ = ties.remove(dropped)
  }

  best
}
