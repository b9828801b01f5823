import random
import ./tie_up_model {
  as_bits, as_demands, every_lift_of_four_frames, twills_side_by_side, two_pedal_rows,
}

test "running out of steps isn't taken for impossibility" {
  expect search(as_demands(every_lift_of_four_frames()), 5, 10) is :gave_up
}

test "when the search runs out of steps, the frames are split between her feet" {
  rows = twills_side_by_side()
  :found(ties, true) = search(as_demands(rows), 12, 10) else panic("no tie-up was found")
  expect ties.size == 12
  expect two_pedal_rows(as_bits(ties), rows) == 36
}

test "a search that's cut short names more pedals than she has, and they're then accepted" {
  var rng = random.new(u64(each(0..300)))
  frames = 4 + rng.below(5)
  lifts = List.filled_by(8 + rng.below(20), _ => List.filled_by(frames, _ => rng.below(2) == 0))
  (pedals, usual_steps) = (2 + rng.below(8), each(0, 300, 3000, 30000))
  _ = choose(lifts, pedals, usual_steps: usual_steps) catch NoTieUp(needed) {
    expect needed.enough > pedals
    expect choose(lifts, needed.enough, usual_steps: usual_steps) succeeds
    return
  }
}

test "a higher effort never does worse than the usual one, by its answer or by its warning" {
  var rng = random.new(u64(each(0..150)))
  frames = 5 + rng.below(4)
  kinds = List.filled_by(10 + rng.below(12), _ => List.filled_by(frames, _ => rng.below(2) == 0))
  lifts = List.filled_by(60, _ => kinds[rng.below(kinds.size)])
  (pedals, usual_steps) = (8 + rng.below(8), each(1000, 5000))
  usual = choose(lifts, pedals, usual_steps: usual_steps) catch NoTieUp(_) { return }
  for effort in [u32(2), 3, 10] {
    longer = choose(lifts, pedals, effort, usual_steps)
    expect longer.treadling.two_pedal_rows() <= usual.treadling.two_pedal_rows()
    expect usual.was_cut_short or not longer.was_cut_short
  }
}
