import random

// In these tests a set of frames is a number, with a bit for each frame.
fn demands_of(rows: [Int]) -> List<Demand> {
  Set.of(rows).map(lift => {
    Demand { frames: BitSet.of_words([u64(lift)]), rows: rows.count(row => row == lift) }
  })
}

// Counts the rows that take two of these pedals. Returns none if some row can't be made.
fn two_pedal_rows(ties: [Int], rows: [Int]) -> Int? {
  if not rows.all(row => ties.any(a => ties.any(b => a | b == row))) { return none }
  rows.count(row => not ties.has(row))
}

// The model tries every tie-up of these frames.
fn fewest_by_trying_all(
  take ties: List<Int>,
  spare_pedals: Int,
  rows: [Int],
  frames: Size = 4,
) -> Int? {
  if spare_pedals == 0 { return two_pedal_rows(ties, rows) }
  var scores = List<Int>()
  for tie in (ties.last() else 0) + 1..1 << frames {
    if fewest_by_trying_all(ties + [tie], spare_pedals - 1, rows, frames) is some(score) {
      scores.push(score)
    }
  }

  scores.min()
}

fn fewest_by_search(pedals: Size, rows: [Int]) -> Int? {
  match search(demands_of(rows), pedals, 50_000_000) {
    :found(ties, was_cut_short) => {
      expect ties.size <= pedals and not was_cut_short
      score = two_pedal_rows(ties.map(tie => tie.list().sum(frame => 1 << frame)), rows)
      expect score is not none
      score
    }
    :impossible => none
    :gave_up => panic("the search gave up")
  }
}

test "finds the best tie-up for four frames, whenever there is one" {
  var rng = random.new(u64(each(0..60)))
  rows = List.filled_by(3 + rng.below(20), _ => 1 + rng.below(15))
  for pedals in 1..=6 {
    expect fewest_by_search(pedals, rows) == fewest_by_trying_all([], pedals, rows)
  }
}

// Rows that are drawn at random can seldom be made at all, so most of these come from a tie-up.
test "finds the best tie-up for five or six frames too" {
  (frames, pedals) = each((5, 4), (6, 3))
  var rng = random.new(u64(each(0..12)))
  ties = List.filled_by(
    pedals,
    _ => (rng.below(1 << frames) & rng.below(1 << frames)) | (1 << rng.below(frames)),
  )
  rows = List.filled_by(14, _ => ties[rng.below(pedals)] | ties[rng.below(pedals)])
    + List.filled_by(rng.below(2), _ => 1 + rng.below((1 << frames) - 1))
  expect fewest_by_search(pedals, rows) == fewest_by_trying_all([], pedals, rows, frames)
}

test "six pedals make every lift of four frames, and five don't" {
  rows = List.filled_by(15, at => at + 1)
  expect fewest_by_search(6, rows) == 9
  expect fewest_by_search(5, rows) is none
}

test "does as well as the tie-up that a pattern on eight frames was woven with" {
  var rng = random.new(u64(each(0..20)))
  ties = List.filled_by(7, _ => (rng.below(256) & rng.below(256)) | (1 << rng.below(8)))
  rows = List.filled_by(30, _ => ties[rng.below(7)] | ties[rng.below(7)])
  expect fewest_by_search(7, rows) is some(found)
    and two_pedal_rows(ties, rows) is some(known)
    and found <= known
}

test "running out of steps isn't taken for impossibility" {
  expect search(demands_of(List.filled_by(15, at => at + 1)), 5, 10) is :gave_up
}

test "when the search runs out of steps, the frames are split between her feet" {
  twill = [0b000111, 0b001110, 0b011100, 0b111000, 0b110001, 0b100011]
  rows = twill.flat_map(left => twill.map(right => left | (right << 6)))
  :found(ties, true) = search(demands_of(rows), 12, 10) else panic("no tie-up was found")
  expect ties.size == 12
  expect two_pedal_rows(ties.map(tie => tie.list().sum(frame => 1 << frame)), rows) == 36
}

test "the split between her feet spends no more pedals because the loom has more" {
  twill = [0b000111, 0b001110, 0b011100, 0b111000, 0b110001, 0b100011]
  rows = twill.flat_map(left => twill.map(right => left | (right << 6)))
  expect split_between_feet(demands_of(rows), each(12..36))?.size == 12
}
