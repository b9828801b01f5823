// Why trying every split, with a heavy weight on each pair, leaves the fewest rows that reach
// across.
part of feet

// Any way at all to give each pedal a foot.
pub spec data Split { feet: [Foot] }

spec fn is_apart(feet: [Foot], a: Int, b: Int) -> Bool { feet.get(a) != feet.get(b) }

spec fn weight_across(feet: [Foot], links: [Link]) -> Int {
  links.sum(link => if is_apart(feet, link.first, link.second) { link.weight } else { 0 })
}

// What the first `rows` rows add to the weight across.
spec fn score(presses: [Press], rows: Int, feet: [Foot], together_weight: Int) -> Int {
  if not 0 < rows <= presses.size { return 0 }
  score(presses, rows - 1, feet, together_weight) + match presses[rows - 1] {
    :rest => 0
    :one(pedal) => Int(presses.get(rows) is some(:one(next)) and is_apart(feet, pedal, next))
    :two(a, b) => if is_apart(feet, a, b) { together_weight } else { 0 }
  }
}

spec fn pairs_apart(presses: [Press], feet: [Foot]) -> Int {
  presses.count(press => press is :two(_, _)) - reaches_if_split(presses, feet)
}

proof fn steps_add_little(presses: [Press], rows: Int, feet: [Foot]) {
  require 0 <= rows <= presses.size, presses.size > 0
  claim 0
    <= score(presses, rows, feet, presses.size) - pairs_apart(presses[..rows], feet) * presses.size
    <= min(rows, presses.size - 1)

  if rows > 0 { steps_add_little(presses, rows - 1, feet) }
}

proof fn pairs_come_first(presses: [Press], links: [Link], best: [Foot]) {
  require every split: Split {
    weight_across(split.feet, links) == score(presses, presses.size, split.feet, presses.size)
  }

  require every other: Split {
    if other.feet.size == best.size {
      weight_across(other.feet, links) <= weight_across(best, links)
    }
  }

  claim is_fewest_reaches(reaches_if_split(presses, best), presses, best.size)

  chosen = Split { feet: best }
  prove weight_across(chosen.feet, links) == score(presses, presses.size, best, presses.size)
  prove every other: Split {
    if other.feet.size == best.size and presses.size > 0 {
      reaches_if_split(presses, best) <= reaches_if_split(presses, other.feet)
    }
  } by {
    steps_add_little(presses, presses.size, best)
    steps_add_little(presses, presses.size, other.feet)
  }
}

// The split's place among all that are tried.
spec fn bits_of(feet: [Foot]) -> Int {
  claim result >= 0
  claim if feet.size <= 16 {
    result < 1 << feet.size
      and every pedal, foot in feet { ((result >> pedal) & 1 == 0) == (foot == :left) }
  }

  if feet.size == 0 { 0 } else { Int(feet[0] == :right) + 2 * bits_of(feet[1..]) }
}

// Each pair is the same two pedals. `order` has the old number of each.
spec fn is_renumbered(after: [Press], before: [Press], order: [Size]) -> Bool {
  after.size == before.size and every row, press in before {
    if press is :two(a, b) {
      order.find(a) is some(x)
        and order.find(b) is some(y)
        and (after[row] == :two(x, y) or after[row] == :two(y, x))
    } else {
      after[row] is not :two(_, _)
    }
  }
}

spec fn has_one_foot_to_a_side(lineup: Lineup, feet: [Foot]) -> Bool {
  every x, a in lineup.order {
    every y, b in lineup.order {
      if (x < lineup.left_pedals) == (y < lineup.left_pedals) { feet.get(a) == feet.get(b) }
    }
  }
}

proof fn sides_are_kept(after: [Press], before: [Press], lineup: Lineup, feet: [Foot]) {
  require is_renumbered(after, before, lineup.order), has_one_foot_to_a_side(lineup, feet)
  claim rows_that_reach(after, lineup.left_pedals) <= reaches_if_split(before, feet)
}

spec fn foot_before(feet: [Foot], order: [Size], pedal: Int) -> Foot {
  place = order.find_where(other => other == pedal) else return :left
  feet.get(place) else Foot.left
}

proof fn numbers_are_ignored(
  after: [Press],
  before: [Press],
  order: [Size],
  count: Int,
  pedals: Size,
) {
  require is_renumbered(after, before, order), every pedal in order { pedal < pedals }
  require is_fewest_reaches(count, before, pedals)
  claim is_fewest_reaches(count, after, order.size)

  prove every other: Split {
    if other.feet.size == order.size { count <= reaches_if_split(after, other.feet) }
  } by {
    same = Split { feet: range_list(0, pedals).map(pedal => foot_before(other.feet, order, pedal)) }
    prove count <= reaches_if_split(before, same.feet)
    counts_no_more(
      before,
      after,
      press => press is :two(a, b) and same.feet.get(a) == same.feet.get(b),
      press => press is :two(a, b) and other.feet.get(a) == other.feet.get(b),
    )
  }
}

// If the split was the best for the pedals as they were numbered, it still is once they're lined
// up.
proof fn renumbering_adds_no_reach(after: [Press], before: [Press], lineup: Lineup, feet: [Foot]) {
  require is_renumbered(after, before, lineup.order), has_one_foot_to_a_side(lineup, feet)

  spec was_best = (every pedal in lineup.order { pedal < feet.size })
    and is_fewest_reaches(reaches_if_split(before, feet), before, feet.size)
  claim if was_best {
    is_fewest_reaches(rows_that_reach(after, lineup.left_pedals), after, lineup.order.size)
  }

  if was_best {
    // The lineup reaches no more often than the split did, and its rivals are the split's rivals.
    sides_are_kept(after, before, lineup, feet)
    numbers_are_ignored(
      after,
      before,
      lineup.order,
      rows_that_reach(after, lineup.left_pedals),
      feet.size,
    )
  }
}
