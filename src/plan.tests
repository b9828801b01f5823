import ./grid { parse }
import ./samples { Sample, twill }

// Works the loom by the plan, without looking at its grid.
fn Plan.weave(self) -> List<List<Bool>> {
  List.filled_by(@treadling.presses.size, row => {
    @threading.frame_of.map(frame => @treadling.is_up(row, frame))
  })
}

test "a twill has a pedal for each row" {
  plan = Plan(parse(twill), Loom { frames: 4, pedals: 4 })
  expect plan.treadling.presses == [:one(0), :one(1), :one(2), :one(3)]
  expect plan.treadling.ties[0] == [true, true, false, false]
}

test "a pattern with too many different columns is refused with their number" {
  expect Plan(parse(twill), Loom { frames: 2, pedals: 6 }) fails TooFewFrames { needed: 4 }
}

test "a row that lifts nothing takes no pedal" {
  expect Plan(parse("#\n."), Loom { frames: 1, pedals: 1 }).treadling.presses == [:rest, :one(0)]
}

test "with a pedal for each kind of row, no row takes two" (sample: Sample) {
  pattern = sample.grid()
  kinds = Set.of(pattern.rows.filter(cells => cells.has(true))).size
  plan = Plan(pattern, Loom { frames: 6, pedals: kinds })
  expect plan.weave() == pattern.rows
  expect not plan.treadling.presses.any(press => press is :two(_, _))
}
