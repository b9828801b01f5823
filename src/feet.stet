// Shares the pedals between her feet, and lays them out so that she can walk through the pattern.
part proofs/feet

import ./proofs/counting { counts_no_more }
import ./treadling { Press, Treadling }

pub type Foot = left | right

// Two pedals that would best be under different feet, and how much that matters.
type Link { first: Size, second: Size, weight: Int }

const most_pedals_to_try_all = 16

// For claims that compare splits: how often a foot would reach across, if each pedal had this foot.
pub spec fn reaches_if_split(presses: [Press], feet: [Foot]) -> Int {
  presses.count(press => press is :two(a, b) and feet.get(a) == feet.get(b))
}

// No way to share out this many pedals has a foot reach across less often.
pub spec fn is_fewest_reaches(count: Int, presses: [Press], pedals: Int) -> Bool {
  every other: Split {
    if other.feet.size == pedals { count <= reaches_if_split(presses, other.feet) }
  }
}

pub data Step { from: Size, to: Size }

// She steps from one pedal to another if this row and the next take one each, and not the same one.
pub fn step_after(presses: [Press], row: Size) -> Step? {
  if presses[row] is :one(from) and presses.get(row + 1) is some(:one(to)) and to != from {
    return Step { from, to }
  }

  none
}

// A step from one pedal to another weighs 1, and a row that takes both weighs `together_weight`.
fn links_in(presses: [Press], together_weight: Int) -> List<Link> {
  claim every split: Split {
    weight_across(split.feet, result) == score(presses, presses.size, split.feet, together_weight)
  }

  var weights = Map<(Size, Size), Int>()
  for row, press in presses {
    invariant every split: Split {
      weights.entry_list().sum(entry => if is_apart(split.feet, entry.key.0, entry.key.1) {
        entry.value
      } else {
        0
      }) == score(presses, row, split.feet, together_weight)
    }

    if press is :two(left, right) {
      weights.get_or_insert((left, right), 0) += together_weight
    } else if step_after(presses, row) is some(step) {
      weights.get_or_insert((min(step.from, step.to), max(step.from, step.to)), 0) += 1
    }
  }

  weights.map((pair, weight) => Link { first: pair.0, second: pair.1, weight })
}

fn Foot.other(self) -> Foot {
  if self == :left { :right } else { :left }
}

fn ease(feet: [Foot], links: [Link]) -> Int {
  claim result == weight_across(feet, links)

  links.sum(link => if feet[link.first] != feet[link.second] { link.weight } else { 0 })
}

fn best_split(pedal_count: Size, links: [Link]) -> List<Foot> {
  require pedal_count <= most_pedals_to_try_all
  claim result.size == pedal_count and every other: Split {
    if other.feet.size == pedal_count {
      weight_across(other.feet, links) <= weight_across(result, links)
    }
  }

  splits = List.filled_by(1 << pedal_count, bits => {
    List.filled_by(pedal_count, pedal => if (bits >> pedal) & 1 == 0 { Foot.left } else { :right })
  })

  prove every other: Split {
    if other.feet.size == pedal_count {
      bits_of(other.feet) < splits.size and splits[bits_of(other.feet)] == other.feet
    }
  }

  splits.max_by(feet => ease(feet, links)) else panic("there is always a split")
}

// Gives each pedal, when it's first pressed, the foot that's free.
fn guessed_split(pedal_count: Size, presses: [Press]) -> List<Foot> {
  var chosen = Map<Size, Foot>(), free = Foot.left
  for press in presses {
    for pedal in press.pedals() { free = chosen.get_or_insert(pedal, free).other() }
  }

  List.filled_by(pedal_count, pedal => chosen.get(pedal) else Foot.left)
}

// Moves one pedal at a time across for as long as that helps.
fn improved(start: [Foot], links: [Link]) -> List<Foot> {
  var feet = copy start
  loop {
    var gains = List.filled(feet.size, 0)
    for link in links {
      gain = if feet[link.first] == feet[link.second] { link.weight } else { -link.weight }
      gains[link.first] += gain
      gains[link.second] += gain
    }

    pedal = gains.find_where(gain => gain > 0) else return feet
    feet[pedal] = feet[pedal].other()
  }
}

// In `good_split`'s first pass, keeping a pair apart is worth only this many changes of feet.
const light_pair_weight = 2

// Finds a split that moving one pedal can't improve. At their full weight, pairs would stop a pedal
// from crossing its partner on the way to a better split, so a first pass makes them light.
fn good_split(pedal_count: Size, presses: [Press], links: [Link]) -> List<Foot> {
  rough = improved(guessed_split(pedal_count, presses), links_in(presses, light_pair_weight))
  improved(rough, links)
}

// Gives each pedal a foot, so as to keep pairs apart, and after that to change feet at each step.
fn split_pedals(pedal_count: Size, presses: [Press]) -> List<Foot> {
  claim if pedal_count <= 16 {
    result.size == pedal_count
      and is_fewest_reaches(reaches_if_split(presses, result), presses, pedal_count)
  }

  // There are fewer steps than rows, so keeping one pair apart outweighs every change of feet.
  links = links_in(presses, together_weight: presses.size)
  if pedal_count > most_pedals_to_try_all { return good_split(pedal_count, presses, links) }

  feet = best_split(pedal_count, links)
  proof pairs_come_first(presses, links, feet)
  feet
}

// Lists the pedals in the order that she first presses them, and leaves out any that she never
// does.
fn by_first_use(pedal_count: Size, presses: [Press]) -> List<Size> {
  claim result.size <= pedal_count and every pedal in result { pedal < pedal_count }
  claim every press in presses {
    every pedal in 0..pedal_count {
      if press.is_on(pedal) { result.has(pedal) }
    }
  }

  claim if every pedal in 0..pedal_count {
    any press in presses { press.is_on(pedal) }
  } {
    result.size == pedal_count
  }

  var first_rows = Map<Size, Size>()
  for row, press in presses {
    invariant every done in presses[..row] {
      every pedal: Size {
        if done.is_on(pedal) { first_rows.has(pedal) }
      }
    }

    for pedal in press.pedals() { _ = first_rows.get_or_insert(pedal, row) }
  }

  in_use = List.filled_by(pedal_count, pedal => Size(pedal)).filter(pedal => first_rows.has(pedal))
  in_use.sorted_by(pedal => first_rows[pedal])
}

// `order` has the pedals from left to right, and the left foot has the first `left_pedals`.
data Lineup { order: List<Size>, left_pedals: Size }

// Whichever foot has the first pedal becomes her left, and each foot meets its pedals from the
// middle outward.
fn line_up(pedals: [Size], feet: [Foot]) -> Lineup {
  claim result.order.size == pedals.size
  claim every pedal: Size { result.order.has(pedal) == pedals.has(pedal) }
  claim has_one_foot_to_a_side(result, feet)

  var left = List<Size>(), right = List<Size>()
  for at, pedal in pedals {
    invariant left.size + right.size == at
    invariant every done: Size {
      pedals[..at].has(done) == (left.has(done) or right.has(done))
    }

    // The left side has the first pedal's foot, and the right side has the other.
    invariant every done in left { feet[done] == feet[pedals[0]] }
    invariant every done in right { feet[done] != feet[pedals[0]] }

    if feet[pedal] == feet[pedals[0]] { left.push(pedal) } else { right.push(pedal) }
  }

  Lineup { order: left.reversed() + right, left_pedals: left.size }
}

// Moves the pedals without changing what any row lifts. `order` has the old number of each pedal.
fn reordered(before: Treadling, order: [Size]) -> Treadling {
  proved require before.is_sound()
  proved require every pedal in order { pedal < before.ties.size }
  proved require every press in before.presses {
    every pedal: Size {
      if press.is_on(pedal) { order.has(pedal) }
    }
  }

  claim never panics
  claim result.ties.size == order.size and result.lifts_as(before)
  claim if before.uses_one_at_a_time() { result.uses_one_at_a_time() }
  claim result.is_consistent(before.presses)
  claim result.takes_two_as(before) and is_renumbered(result.presses, before.presses, order)

  ties = order.map(pedal => before.ties[pedal])
  var presses = List<Press>()
  for press in before.presses {
    presses.push(match press {
      :rest => :rest
      :one(pedal) => :one(place_of(pedal, order))
      :two(first, second) => {
        (a, b) = (place_of(first, order), place_of(second, order))
        :two(min(a, b), max(a, b))
      }
    })
  }

  Treadling { ties, presses }
}

fn place_of(pedal: Size, order: [Size]) -> Size {
  proved require order.has(pedal)

  order.find(pedal) else never
}

// The left foot has the first `left_pedals` pedals, and the right foot has the rest.
pub data Arrangement { treadling: Treadling, left_pedals: Size }

// The count that she's told, once the pedals are arranged: the rows that have both on one side.
pub fn rows_that_reach(presses: [Press], left_pedals: Size) -> Int {
  presses.count(press => press is :two(a, b) and (a < left_pedals) == (b < left_pedals))
}

// Shares the pedals between her feet, and renumbers them from left to right.
pub fn arrange(before: Treadling) -> Arrangement {
  proved require before.is_sound()
  claim result.treadling.ties.size <= before.ties.size and result.treadling.lifts_as(before)
  claim if before.uses_one_at_a_time() { result.treadling.uses_one_at_a_time() }
  claim result.treadling.is_consistent(before.presses) and result.treadling.takes_two_as(before)
  claim if before.presses_all(before.ties.size) { result.treadling.ties.size == before.ties.size }
  claim if before.ties.size <= 16 {
    is_fewest_reaches(
      rows_that_reach(result.treadling.presses, result.left_pedals),
      result.treadling.presses,
      result.treadling.ties.size,
    )
  }

  count = before.ties.size
  feet = split_pedals(count, before.presses)
  lineup = line_up(by_first_use(count, before.presses), feet)
  treadling = reordered(before, lineup.order)
  proof renumbering_adds_no_reach(treadling.presses, before.presses, lineup, feet)
  Arrangement { treadling, left_pedals: lineup.left_pedals }
}
