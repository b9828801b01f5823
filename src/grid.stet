// The pattern that the weaver wants, and the text that she writes it in.

// A cell is true where the lengthwise thread lies over the crosswise one. Rows are in the order of
// weaving, so row 0 is the bottom line of the text. Thread 0 is on the left.
pub type Grid { pub readonly width: Size, pub readonly rows: List<List<Bool>> }
  claim @width > 0 and @rows.size > 0
  claim every row in @rows { row.size == @width }

// Returns none unless the rows make a rectangle of at least one cell.
pub fn Grid.of_rows(take rows: List<List<Bool>>) -> Grid? {
  width = (try rows.first()).size
  if width > 0 and rows.all(row => row.size == width) { Grid { width, rows } } else { none }
}

pub fn Grid.height(self) -> Size { @rows.size }

pub spec fn Grid.cells_of(self, thread: Int) -> List<Bool> {
  @rows.map(cells => cells.get(thread) == true)
}

pub fn Grid.column(self, thread: Size) -> List<Bool> {
  require thread < @width
  claim result == @cells_of(thread)

  @rows.map(cells => cells[thread])
}

// Lines and columns count from 1, as a text editor's do.
pub type ParseError =
  | empty
  | not_a_cell(line: Int, column: Int)
  | uneven(line: Int, cells: Int, expected: Int)

pub fn ParseError.message(self) -> Text {
  match self {
    :empty => "the pattern has no rows"
    :not_a_cell(line, column) =>
      "line {line}, column {column}: write # (or X or 1) where the lengthwise thread is on top, "
        + "and . (or - or 0) where it's underneath"
    :uneven(line, cells, expected) =>
      "line {line} has {cells.with_noun("cell", "cells")}, but the lines above it have {expected}"
  }
}

table parse_cell(symbol: u8) -> Bool? {
  '#' or 'X' or 'x' or '1' => true
  '.' or '-' or '0'        => false
  else                     => none
}

fn parse_row(line: Str, line_number: Int) -> List<Bool> {
  var cells = List<Bool>()
  for at, symbol in line.bytes {
    cells.push(parse_cell(symbol) else fail ParseError.not_a_cell(line_number, at + 1))
  }

  cells
}

const byte_order_mark = "\u{feff}"

// A space before or between cells is refused, since it could mean either a gap or an empty cell.
pub fn parse(text: Str) -> Grid {
  var rows = List<List<Bool>>()
  for index, line in text.trim_prefix(byte_order_mark).lines() {
    if line.is_blank() { continue }
    cells = parse_row(line.trim_end(), index + 1)
    if rows.first() is some(first) and first.size != cells.size {
      fail ParseError.uneven(index + 1, cells.size, first.size)
    }

    rows.push(cells)
  }

  rows.reverse()
  Grid.of_rows(rows) else fail ParseError.empty
}
