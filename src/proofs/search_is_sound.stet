// Why a tie-up that the search finds makes every lift.
part of pedal_search

spec fn is_inside(part: BitSet, whole: BitSet) -> Bool {
  every frame: Int {
    if part.has(frame) { whole.has(frame) }
  }
}

// The pedal can be one of two that make this lift, and doesn't have to make all of it.
spec fn Pedal.can_share(self, lift: BitSet) -> Bool {
  is_inside(@least, lift) and not is_inside(lift, @least)
}

spec fn Draft.is_paired(self, first: Int, second: Int) -> Bool {
  any pair in @pairs { pair.first == first and pair.second == second }
}

// The move spoils no lift that's settled, and any new pedals in it are the next in line.
spec fn Draft.allows(self, move: Move, lift: BitSet) -> Bool {
  next = @pedals.size
  match move {
    :alone(pedal) => pedal == next
      or (pedal < next
        and is_inside(@pedals[pedal].least, lift)
        and is_inside(lift, @pedals[pedal].most))
    :together(first, second) => if first >= next {
      first == next and second == next + 1
    } else if second >= next {
      second == next and @pedals[first].can_share(lift)
    } else {
      first < second
        and @pedals[first].can_share(lift)
        and @pedals[second].can_share(lift)
        and not @is_paired(first, second)
        and every frame: Int {
          if lift.has(frame) {
            @pedals[first].most.has(frame) or @pedals[second].most.has(frame)
          }
        }
    }
  }
}

spec fn Draft.pairs_add_up(self, demands: [Demand]) -> Bool {
  every pair in @pairs {
    pair.first < pair.second < @pedals.size
      and pair.demand < demands.size
      and is_set_union(
        @pedals[pair.first].most,
        @pedals[pair.second].most,
        demands[pair.demand].frames,
      )
  }
}

// Each demand is still to be settled, or has a pair, or has a pedal that can be tied no other way.
spec fn Draft.accounts_for(self, demands: [Demand]) -> Bool {
  (every demand in @unsettled { demand < demands.size })
    and (every pair in @pairs { not @unsettled.has(pair.demand) })
    and every at, demand in demands {
      @unsettled.has(at) or (any pair in @pairs { pair.demand == at }) or any pedal in @pedals {
        is_inside(demand.frames, pedal.least) and is_inside(pedal.most, demand.frames)
      }
    }
}

spec fn Draft.is_consistent(self, demands: [Demand]) -> Bool {
  (every pedal in @pedals { is_inside(pedal.least, pedal.most) })
    and @pairs_add_up(demands)
    and @accounts_for(demands)
}

// The pair's lift has this frame, and only this one of its pedals can raise it.
spec fn Draft.relies_on(self, demands: [Demand], pair: Pair, pedal: Int, frame: Int) -> Bool {
  pair.first < pair.second < @pedals.size
    and pair.demand < demands.size
    and demands[pair.demand].frames.has(frame)
    and ((pedal == pair.first and not @pedals[pair.second].most.has(frame))
      or (pedal == pair.second and not @pedals[pair.first].most.has(frame)))
}

// No pedal can be narrowed so as to spoil a pair.
spec fn Draft.is_tight(self, demands: [Demand]) -> Bool {
  every pair in @pairs {
    every at, pedal in @pedals {
      every frame: Int {
        if @relies_on(demands, pair, at, frame) { pedal.least.has(frame) }
      }
    }
  }
}

spec fn Draft.is_sound(self, demands: [Demand]) -> Bool {
  @is_consistent(demands) and @is_tight(demands)
}

proof fn finished_makes_all(draft: Draft, ties: [BitSet], demands: [Demand], ordered: [Demand]) {
  require draft.is_sound(ordered), draft.unsettled.size == 0, is_permutation(demands, ordered)
  require ties.size == draft.pedals.size,
    every at, tie in ties { identical(tie, draft.pedals[at].most) }
  claim sets_can_make_all(ties, demands)

  // A demand that's settled has a pair, or else a pedal of its own.
  prove every at, demand in ordered { sets_can_make(ties, demand.frames) } by {
    if draft.pairs.first_where(pair => pair.demand == at) is some(pair) {
      prove is_set_union(ties[pair.first], ties[pair.second], demand.frames)
    } else {
      // A pedal of its own counts as a pair with itself.
      prove any pedal in 0..ties.size { is_set_union(ties[pedal], ties[pedal], demand.frames) }
    }
  }
}

spec fn are_halves(a: [Size], b: [Size], lift: BitSet) -> Bool {
  every frame: Int {
    lift.has(frame) == ((any given in a { given == frame }) or any given in b { given == frame })
  }
}

spec fn has_halves(ties: Set<List<Size>>, lift: BitSet) -> Bool {
  any a in ties {
    any b in ties { are_halves(a, b, lift) }
  }
}
