// Chooses which frames to tie to each pedal.
import ./threading { Lift }

pub data TooFewPedals { needed: Int }

// Counts the rows that need each lift. A row that lifts nothing needs no pedal, so it's left out.
fn count_rows(lifts: [Lift]) -> Map<Lift, Int> {
  var rows = Map<Lift, Int>()
  for lift in lifts {
    if lift.has(true) { rows.increment(lift) }
  }

  rows
}

pub fn choose(lifts: [Lift], pedals: Size) -> List<Lift> {
  claim if succeeds { result.size <= pedals }

  rows = count_rows(lifts)
  if rows.size > pedals { fail TooFewPedals { needed: rows.size } }
  rows.keys()
}
