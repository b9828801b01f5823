import random

test "a search that's cut short names more pedals than she has, and they're then accepted" {
  var rng = random.new(u64(each(0..300)))
  frames = 4 + rng.below(5)
  lifts = List.filled_by(8 + rng.below(20), _ => List.filled_by(frames, _ => rng.below(2) == 0))
  (pedals, step_limit) = (2 + rng.below(8), each(0, 300, 3000, 30000))
  _ = choose(lifts, pedals, step_limit) catch NoTieUp(needed) {
    expect needed.enough > pedals
    expect choose(lifts, needed.enough, step_limit) succeeds
    return
  }
}
