// In these tests a set of frames is a number, with a bit for each frame.
fn demands_of(lifts: [Int]) -> List<Demand> {
  Set.of(lifts).map(lift => Demand { frames: BitSet.of_words([u64(lift)]), rows: 1 })
}

fn can_weave(ties: [Int], lifts: [Int]) -> Bool {
  lifts.all(lift => ties.any(a => ties.any(b => a | b == lift)))
}

test "finds a tie-up for lifts that came from one" {
  var rng = random.new(u64(each(0..20)))
  known = List.filled_by(7, _ => (rng.below(256) & rng.below(256)) | (1 << rng.below(8)))
  lifts = List.filled_by(30, _ => known[rng.below(7)] | known[rng.below(7)])
  found = find(demands_of(lifts), 7, 1_000_000) else panic("no tie-up was found")
  ties = found.map(tie => tie.list().sum(frame => 1 << frame))
  expect ties.size == 7
  expect can_weave(ties, lifts)
}

test "leaves no pedal tied that the others can do without" {
  twill = [0b000111, 0b001110, 0b011100, 0b111000, 0b110001, 0b100011]
  lifts = twill.flat_map(left => twill.map(right => left | (right << 6)))
  found = find(demands_of(lifts), each(13..=16), 5_000_000) else panic("no tie-up was found")
  ties = found.map(tie => tie.list().sum(frame => 1 << frame)).filter(tie => tie != 0)
  for pedal in 0..ties.size {
    others = ties[..pedal] + ties[pedal + 1..]
    expect not can_weave(others, lifts)
  }
}

test "finds nothing where there's nothing to find" {
  every_lift_of_four_frames = demands_of(List.filled_by(15, at => at + 1))
  expect find(every_lift_of_four_frames, each(0..6), 20_000) is none
}

test "with every lift of four frames, each pedal comes to make one alone" {
  lifts = List.filled_by(15, at => at + 1)
  start = [1, 2, 3, 4, 8, 12].map(tie => BitSet.of_words([u64(tie)]))
  pedals = each(6..15)
  improved = improve(start[..], demands_of(lifts), pedals, 100_000)
  ties = improved.map(tie => tie.list().sum(frame => 1 << frame))
  expect ties.size == pedals and can_weave(ties, lifts)
  expect lifts.count(lift => ties.has(lift)) == pedals
}

test "does as well as the tie-up that a cloth was woven with, starting from any that works" {
  var rng = random.new(u64(each(0..10)))
  known = List.filled_by(8, _ => (rng.below(256) & rng.below(256)) | (1 << rng.below(8)))
  lifts = Set.of(known + List.filled_by(20, _ => known[rng.below(8)] | known[rng.below(8)])).keys()
  start = find(demands_of(lifts), 9, 1_000_000) else panic("no tie-up was found")
  improved = improve(start, demands_of(lifts), 9, 300_000)
  ties = improved.map(tie => tie.list().sum(frame => 1 << frame))
  expect ties.size == 9 and can_weave(ties, lifts)
  expect lifts.count(lift => ties.has(lift)) >= lifts.count(lift => known.has(lift))
}
