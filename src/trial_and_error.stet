// Looks for any tie-up that works, by retying one pedal at a time and mostly keeping what helps.
//
// It can't show that there's none, and takes no care over how many rows need two pedals. But it
// finds one for many patterns that are too large for `pedal_search` to get through.
import bitset { BitSet }
import random
import ./pedal_search { Demand, add_up_to, makes, makes_all }

// The lifts that a tie-up can't make yet, and how many of their frames it leaves down in all.
data Shortfall { demands: List<Size> = [], frames: Int = 0 }

// Lists the pedals that raise some of this lift's frames, and no others.
fn pedals_within(ties: [BitSet], lift: BitSet, edit pedals: List<Size>) {
  pedals.clear()
  for pedal, tie in ties {
    if lift.has_all(tie) and not tie.is_empty() { pedals.push(pedal) }
  }
}

fn shortfall_of(ties: [BitSet], demands: [Demand], edit steps: Int) -> Shortfall {
  sizes = ties.map(tie => tie.count())
  var shortfall = Shortfall {}, usable = List<Size>()
  for at, demand in demands {
    pedals_within(ties, demand.frames, edit usable)
    steps += ties.size + usable.size * usable.size

    var most_raised = 0
    for place, a in usable {
      for b in usable[place..] {
        most_raised = max(most_raised, sizes[a] + sizes[b] - ties[a].count_shared(ties[b]))
      }
    }

    left_down = demand.frames.count() - most_raised
    if left_down > 0 { shortfall.demands.push(at) }
    shortfall.frames += left_down
  }

  shortfall
}

// Proposes a new tie for one pedal, so that it can help to make this lift.
fn propose(
  ties: [BitSet],
  pedal: Size,
  lift: BitSet,
  demands: [Demand],
  edit rng: random.Rng,
) -> BitSet {
  var core = copy lift
  match rng.below(3) {
    0 => core.retain_all(ties[pedal])
    1 => core.retain_all(demands[rng.below(demands.size)].frames)
    else => {
      var partners = List<Size>()
      pedals_within(ties, lift, edit partners)
      if rng.choice(partners) is some(partner) { core.remove_all(ties[partner]) }
    }
  }

  // It costs nothing to raise as well the frames that always go up with those.
  var tie = copy lift
  for demand in demands {
    if demand.frames.has_all(core) { tie.retain_all(demand.frames) }
  }

  tie
}

// The chance of keeping a change for each frame that it loses, which gets it out of a dead end.
const leniency = 1.0 / 3.0

fn is_made(ties: [BitSet], lift: BitSet) -> Bool {
  claim if result { makes(ties, lift) }

  for a in ties {
    if not lift.has_all(a) { continue }
    var missing = copy lift
    missing.remove_all(a)
    for b in ties {
      if lift.has_all(b) and b.has_all(missing) { return true }
    }
  }

  false
}

fn makes_every_lift(ties: [BitSet], demands: [Demand]) -> Bool {
  claim if result { makes_all(ties, demands) }

  demands.all(demand => is_made(ties, demand.frames))
}

// The seed is fixed, so a number of pedals that a refusal calls enough works on her next run too.
pub fn find(demands: [Demand], pedals: Size, step_limit: Int) -> List<BitSet>? {
  claim if result is some(ties) { ties.size == pedals and makes_all(ties, demands) }

  var rng = random.new(1), steps = 0, ties = List.filled(pedals, BitSet.new())
  var shortfall = shortfall_of(ties, demands, edit steps)
  while pedals > 0 and steps <= step_limit and rng.choice(shortfall.demands) is some(unmade) {
    pedal = rng.below(pedals)
    tie = propose(ties, pedal, demands[unmade].frames, demands, edit rng)
    former = replace(edit ties[pedal], tie)
    tried = shortfall_of(ties, demands, edit steps)
    loss = tried.frames - shortfall.frames
    if loss <= 0 or rng.chance(leniency.powi(loss)) {
      shortfall = tried
    } else {
      ties[pedal] = former
    }
  }

  if not makes_every_lift(ties, demands) { return none }

  // Unties each pedal that the others can do without, so that it's free to make a lift alone.
  for pedal in 0..pedals {
    var fewer = copy ties
    fewer[pedal].clear()
    if makes_every_lift(fewer, demands) { ties = fewer }
  }

  ties
}
