import ./tie_up_model {
  as_bits, as_demands, as_set, can_weave, every_lift_of_four_frames, twills_side_by_side,
}

test "finds a tie-up for lifts that came from one" {
  var rng = random.new(u64(each(0..20)))
  known = List.filled_by(7, _ => (rng.below(256) & rng.below(256)) | (1 << rng.below(8)))
  lifts = List.filled_by(30, _ => known[rng.below(7)] | known[rng.below(7)])
  found = find(as_demands(lifts), 7, 1_000_000) else panic("no tie-up was found")
  ties = as_bits(found)
  expect ties.size == 7
  expect can_weave(ties, lifts)
}

test "leaves no pedal tied that the others can do without" {
  lifts = twills_side_by_side()
  found = find(as_demands(lifts), each(13..=16), 5_000_000) else panic("no tie-up was found")
  ties = as_bits(found).filter(tie => tie != 0)
  for pedal in 0..ties.size {
    others = ties[..pedal] + ties[pedal + 1..]
    expect not can_weave(others, lifts)
  }
}

test "finds nothing where there's nothing to find" {
  expect find(as_demands(every_lift_of_four_frames()), each(0..6), 20_000) is none
}

test "with every lift of four frames, each pedal comes to make one alone" {
  lifts = every_lift_of_four_frames()
  start = [1, 2, 3, 4, 8, 12].map(as_set)
  pedals = each(6..15)
  improved = improve(start[..], as_demands(lifts), pedals, 100_000)
  ties = as_bits(improved)
  expect ties.size == pedals and can_weave(ties, lifts)
  expect lifts.count(lift => ties.has(lift)) == pedals
}

test "does as well as the tie-up that a cloth was woven with, starting from any that works" {
  var rng = random.new(u64(each(0..10)))
  known = List.filled_by(8, _ => (rng.below(256) & rng.below(256)) | (1 << rng.below(8)))
  lifts = Set.of(known + List.filled_by(20, _ => known[rng.below(8)] | known[rng.below(8)])).keys()
  start = find(as_demands(lifts), 9, 1_000_000) else panic("no tie-up was found")
  improved = improve(start, as_demands(lifts), 9, 300_000)
  ties = as_bits(improved)
  expect ties.size == 9 and can_weave(ties, lifts)
  expect lifts.count(lift => ties.has(lift)) >= lifts.count(lift => known.has(lift))
}
