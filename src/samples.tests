// Patterns that the tests of several modules share.
import random
import ./grid { Grid }
import ./plan { Loom, Plan }
import ./tie_up { NoTieUp }

pub const twill = "#..#\n..##\n.##.\n##..\n"
pub const waffle: Str = embed "../patterns/waffle-repeat.txt"

type Width = Int where 1 <= it <= 6

// A generated grid, which is narrow so that rows and columns often repeat.
pub data Sample { width: Width, first: [Bool; 6], rest: List<[Bool; 6]> }

// It weaves any sample with one pedal at a time, and no search. Six threads need at most six
// frames, and six frames have 2^6 - 1 ways to lift something.
pub const roomy_loom = Loom { frames: 6, pedals: 63 }

pub fn Sample.grid(self) -> Grid {
  rows = [copy @first[..@width]] + @rest.map(row => copy row[..@width])
  Grid.of_rows(rows) else panic("a sample's rows have one width")
}

type Extra = Size where it <= 60

// A generated cloth, which has a few more threads and rows than its grid, or many, or none.
pub data Towel { sample: Sample, extra_threads: Extra, extra_rows: Extra }

pub fn Towel.cloth(self) -> Grid {
  pattern = @sample.grid()
  pattern.resized(pattern.width + @extra_threads, pattern.height() + @extra_rows)
}

// The same cloth as she'd write it out by hand, copying from a repeat back.
pub fn Towel.written_out(self) -> Grid {
  var rows = copy @sample.grid().rows
  for edit cells in rows {
    for thread in 0..@extra_threads { cells.push(cells[thread]) }
  }

  for row in 0..@extra_rows { rows.push(rows[row]) }
  Grid.of_rows(rows) else panic("a towel's rows have one width")
}

pub fn noise(width: Size, height: Size) -> Text {
  var rng = random.new(1), text = ""
  for _ in 0..height {
    for _ in 0..width {
      text.push(if rng.below(2) == 0 { '#' } else { '.' })
    }

    text.push('\n')
  }

  text
}

fn with_fewest_pedals(pattern: Grid, frames: Size) -> Plan {
  Plan(pattern, Loom { frames, pedals: 1 }) catch NoTieUp(needed) {
    Plan(pattern, Loom { frames, pedals: needed.enough })
  }
}

// Returns a plan whose rows take no pedal, one and two, and whose threads share frames.
pub fn two_footed_plan(seed: Int) -> Plan {
  var rng = random.new(u64(seed))
  loop {
    frames = 2 + rng.below(4)
    frame_of = List.filled_by(frames + rng.below(45), _ => rng.below(frames))
    rows = List.filled_by(4 + rng.below(12), _ => {
      lift = List.filled_by(frames, _ => rng.below(2) == 0)
      frame_of.map(frame => lift[frame])
    })

    plan = with_fewest_pedals(Grid.of_rows(rows) else panic("the rows have one width"), frames)
    if Set.of(plan.treadling.presses.map(press => press.pedals().size)).size == 3 { return plan }
  }
}
