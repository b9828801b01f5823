// What the searches for a tie-up are asked for, and the terms in which their claims are stated.
//
// Pedals "can make" a lift if it's the union of two of their ties, or is one of them. That's
// defined once for each way that ties and lifts are held, and proofs/tie_up.stet connects them.
//
//   can_make, in treadling   Both are lists of Bools. This is for the plan and what she's promised.
//   sets_can_make            Both are sets of frames. This is for a tie-up that a search has found.
//   rival_can_make           Ties are lists, and the lift is a set. This is for showing that no
//                            other tie-up does what a search couldn't.
import bitset { BitSet }

// A set of frames, and how many rows lift just those.
pub data Demand { frames: BitSet, rows: Size }

pub spec fn none_is_empty(demands: [Demand]) -> Bool {
  every demand in demands {
    any frame: Int { demand.frames.has(frame) }
  }
}

pub spec fn differ(a: BitSet, b: BitSet) -> Bool {
  any frame: Int { a.has(frame) != b.has(frame) }
}

pub spec fn all_differ(demands: [Demand]) -> Bool {
  every later in 0..demands.size {
    every earlier in 0..later { differ(demands[earlier].frames, demands[later].frames) }
  }
}

pub spec fn is_set_union(a: BitSet, b: BitSet, lift: BitSet) -> Bool {
  every frame: Int { lift.has(frame) == (a.has(frame) or b.has(frame)) }
}

// One of these pedals makes the lift, or two do.
pub spec fn sets_can_make(ties: [BitSet], lift: BitSet) -> Bool {
  any a in ties {
    any b in ties { is_set_union(a, b, lift) }
  }
}

pub spec fn sets_can_make_all(ties: [BitSet], demands: [Demand]) -> Bool {
  every demand in demands { sets_can_make(ties, demand.frames) }
}

pub spec fn sets_can_make_alone(ties: [BitSet], lift: BitSet) -> Bool {
  any tie in ties { is_set_union(tie, tie, lift) }
}

// Counts the rows that take just one of these pedals.
pub spec fn rows_alone_in_sets(ties: [BitSet], demands: [Demand]) -> Int {
  demands.sum(demand => if sets_can_make_alone(ties, demand.frames) { demand.rows } else { 0 })
}

// A rival is any tie-up at all, whether or not a search would come to it. Each tie has a Bool for
// each frame.
pub spec data TieUp { ties: [[Bool]] }

pub spec fn is_up(tie: [Bool], frame: Int) -> Bool { 0 <= frame < tie.size and tie[frame] }

pub spec fn is_rival_union(a: [Bool], b: [Bool], lift: BitSet) -> Bool {
  every frame: Int { lift.has(frame) == (is_up(a, frame) or is_up(b, frame)) }
}

pub spec fn rival_can_make(ties: [[Bool]], lift: BitSet) -> Bool {
  any a in ties {
    any b in ties { is_rival_union(a, b, lift) }
  }
}

pub spec fn rival_can_make_all(ties: [[Bool]], demands: [Demand]) -> Bool {
  every demand in demands { rival_can_make(ties, demand.frames) }
}

pub spec fn rival_can_make_alone(ties: [[Bool]], lift: BitSet) -> Bool {
  any tie in ties { is_rival_union(tie, tie, lift) }
}

pub spec fn rows_alone_in_rival(ties: [[Bool]], demands: [Demand]) -> Int {
  demands.sum(demand => if rival_can_make_alone(ties, demand.frames) { demand.rows } else { 0 })
}

// Some tie-up with no more pedals than this makes every demand's lift.
pub spec fn can_be_made(demands: [Demand], pedals: Int) -> Bool {
  any rival: TieUp {
    rival.ties.size <= pedals and rival_can_make_all(rival.ties, demands)
  }
}

// No tie-up at all lets more than this many rows take just one pedal.
pub spec fn is_unbeaten(rows: Int, demands: [Demand], pedals: Int) -> Bool {
  every rival: TieUp {
    if rival.ties.size <= pedals and rival_can_make_all(rival.ties, demands) {
      rows_alone_in_rival(rival.ties, demands) <= rows
    }
  }
}
