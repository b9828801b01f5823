import random
import ./tie_up_model {
  as_bits, as_demands, every_lift_of_four_frames, fewest_by_trying_all, twills_side_by_side,
  two_pedal_rows,
}

fn fewest_by_search(pedals: Size, rows: [Int]) -> Int? {
  match branch_and_bound(as_demands(rows), pedals, 50_000_000) {
    :found(ties, was_cut_short) => {
      expect ties.size <= pedals and not was_cut_short
      score = two_pedal_rows(as_bits(ties), rows)
      expect score is not none
      score
    }
    :impossible => none
    :gave_up => panic("the search gave up")
  }
}

test "finds the best tie-up for four frames, whenever there is one" {
  var rng = random.new(u64(each(0..60)))
  rows = List.filled_by(3 + rng.below(20), _ => 1 + rng.below(15))
  for pedals in 1..=6 {
    expect fewest_by_search(pedals, rows) == fewest_by_trying_all(rows, 4, pedals)
  }
}

// Rows that are drawn at random can seldom be made at all, so most of these come from a tie-up.
test "finds the best tie-up for five or six frames too" {
  (frames, pedals) = each((5, 4), (6, 3))
  var rng = random.new(u64(each(0..12)))
  ties = List.filled_by(
    pedals,
    _ => (rng.below(1 << frames) & rng.below(1 << frames)) | (1 << rng.below(frames)),
  )
  rows = List.filled_by(14, _ => ties[rng.below(pedals)] | ties[rng.below(pedals)])
    + List.filled_by(rng.below(2), _ => 1 + rng.below((1 << frames) - 1))
  expect fewest_by_search(pedals, rows) == fewest_by_trying_all(rows, frames, pedals)
}

test "six pedals make every lift of four frames, and five don't" {
  rows = every_lift_of_four_frames()
  expect fewest_by_search(6, rows) == 9
  expect fewest_by_search(5, rows) is none
}

test "does as well as the tie-up that a pattern on eight frames was woven with" {
  var rng = random.new(u64(each(0..20)))
  ties = List.filled_by(7, _ => (rng.below(256) & rng.below(256)) | (1 << rng.below(8)))
  rows = List.filled_by(30, _ => ties[rng.below(7)] | ties[rng.below(7)])
  expect fewest_by_search(7, rows) is some(found)
    and two_pedal_rows(ties, rows) is some(known)
    and found <= known
}

test "the split between her feet spends no more pedals because the loom has more" {
  rows = twills_side_by_side()
  expect split_between_feet(as_demands(rows), each(12..36))?.size == 12
}
