import random

test "a search that's cut short names more pedals than she has, and they're then accepted" {
  var rng = random.new(u64(each(0..300)))
  frames = 4 + rng.below(5)
  lifts = List.filled_by(8 + rng.below(20), _ => List.filled_by(frames, _ => rng.below(2) == 0))
  (pedals, step_limit) = (2 + rng.below(8), each(0, 300, 3000, 30000))
  _ = choose(lifts, pedals, step_limit) catch NoTieUp(needed) {
    expect needed.enough > pedals
    expect choose(lifts, needed.enough, step_limit) succeeds
    return
  }
}

test "a higher effort never gives up, or leaves more two-pedal rows, where the usual one didn't" {
  var rng = random.new(u64(each(0..150)))
  frames = 5 + rng.below(4)
  kinds = List.filled_by(10 + rng.below(12), _ => List.filled_by(frames, _ => rng.below(2) == 0))
  lifts = List.filled_by(60, _ => kinds[rng.below(kinds.size)])
  (pedals, usual_steps) = (8 + rng.below(8), each(1000, 5000))
  usual = choose(lifts, pedals, usual_steps) catch NoTieUp(_) { return }
  for effort in [u32(2), 3, 10] {
    longer = choose(lifts, pedals, usual_steps, effort)
    expect longer.treadling.two_pedal_rows() <= usual.treadling.two_pedal_rows()
  }
}
