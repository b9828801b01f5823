// Patterns that the tests of several modules share.
import random
import ./grid { Grid }

pub const twill = "#..#\n..##\n.##.\n##..\n"

type Width = Int where 1 <= it <= 6

// A generated grid, which is narrow so that rows and columns often repeat.
pub data Sample { width: Width, first: [Bool; 6], rest: List<[Bool; 6]> }

pub fn Sample.grid(self) -> Grid {
  rows = [copy @first[..@width]] + @rest.map(row => copy row[..@width])
  Grid.of_rows(rows) else panic("a sample's rows have one width")
}

pub fn noise(width: Size, height: Size) -> Text {
  var rng = random.new(1), text = ""
  for _ in 0..height {
    for _ in 0..width {
      text.push(if rng.below(2) == 0 { '#' } else { '.' })
    }

    text.push('\n')
  }

  text
}
