// Patterns that the tests of several modules share.
import ./grid { Grid }

pub const twill = "#..#\n..##\n.##.\n##..\n"

type Width = Int where 1 <= it <= 6

// A generated grid, which is narrow so that rows and columns often repeat.
pub data Sample { width: Width, first: [Bool; 6], rest: List<[Bool; 6]> }

pub fn Sample.grid(self) -> Grid {
  rows = [copy @first[..@width]] + @rest.map(row => copy row[..@width])
  Grid.of_rows(rows) else panic("a sample's rows have one width")
}
