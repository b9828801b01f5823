// What the searches for a tie-up are asked for, and the terms in which their claims are stated.
import bitset { BitSet }

// A set of frames, and how many rows lift just those.
pub data Demand { frames: BitSet, rows: Size }

pub spec fn add_up_to(a: BitSet, b: BitSet, lift: BitSet) -> Bool {
  every frame: Int { lift.has(frame) == (a.has(frame) or b.has(frame)) }
}

// One of these pedals makes the lift, or two do.
pub spec fn makes(ties: [BitSet], lift: BitSet) -> Bool {
  any a in ties {
    any b in ties { add_up_to(a, b, lift) }
  }
}

pub spec fn makes_all(ties: [BitSet], demands: [Demand]) -> Bool {
  every demand in demands { makes(ties, demand.frames) }
}

pub spec fn none_is_empty(demands: [Demand]) -> Bool {
  every demand in demands {
    any frame: Int { demand.frames.has(frame) }
  }
}

pub spec fn differ(a: BitSet, b: BitSet) -> Bool {
  any frame: Int { a.has(frame) != b.has(frame) }
}

pub spec fn all_differ(demands: [Demand]) -> Bool {
  every later in 0..demands.size {
    every earlier in 0..later { differ(demands[earlier].frames, demands[later].frames) }
  }
}

// Any tie-up at all, whether or not a search would come to it. Each tie has a Bool for each frame.
pub spec data TieUp { ties: [[Bool]] }

pub spec fn is_up(tie: [Bool], frame: Int) -> Bool { 0 <= frame < tie.size and tie[frame] }

pub spec fn join_to(a: [Bool], b: [Bool], lift: BitSet) -> Bool {
  every frame: Int { lift.has(frame) == (is_up(a, frame) or is_up(b, frame)) }
}

pub spec fn meets(ties: [[Bool]], lift: BitSet) -> Bool {
  any a in ties {
    any b in ties { join_to(a, b, lift) }
  }
}

pub spec fn meets_all(ties: [[Bool]], demands: [Demand]) -> Bool {
  every demand in demands { meets(ties, demand.frames) }
}

pub spec fn can_be_met(demands: [Demand], pedals: Int) -> Bool {
  any rival: TieUp { rival.ties.size <= pedals and meets_all(rival.ties, demands) }
}

pub spec fn makes_alone(ties: [BitSet], lift: BitSet) -> Bool {
  any tie in ties { add_up_to(tie, tie, lift) }
}

pub spec fn meets_alone(ties: [[Bool]], lift: BitSet) -> Bool {
  any tie in ties { join_to(tie, tie, lift) }
}

pub spec fn rows_made_alone(ties: [BitSet], demands: [Demand]) -> Int {
  demands.sum(demand => if makes_alone(ties, demand.frames) { demand.rows } else { 0 })
}

pub spec fn rows_met_alone(ties: [[Bool]], demands: [Demand]) -> Int {
  demands.sum(demand => if meets_alone(ties, demand.frames) { demand.rows } else { 0 })
}

// No tie-up at all lets more than this many rows take just one pedal.
pub spec fn is_unbeaten(rows: Int, demands: [Demand], pedals: Int) -> Bool {
  every rival: TieUp {
    if rival.ties.size <= pedals and meets_all(rival.ties, demands) {
      rows_met_alone(rival.ties, demands) <= rows
    }
  }
}
