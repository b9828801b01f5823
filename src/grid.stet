// The pattern that the weaver wants, and the text that she writes it in.

// The size of the grid as she wrote it.
pub data Repeat { threads: Size, rows: Size }

// The rows that she weaves before she starts over. They're even, so the shuttle ends where it
// began.
pub fn Repeat.round(self) -> Size {
  claim result % 2 == 0 and (result == @rows or (result == 2 * @rows and @rows % 2 == 1))

  if @rows % 2 == 0 { @rows } else { 2 * @rows }
}

// A cell is true where the lengthwise thread lies over the crosswise one. Rows are in the order of
// weaving, so row 0 is the bottom line of the text. Thread 0 is on the left.
pub type Grid {
  pub readonly width: Size,
  pub readonly rows: List<List<Bool>>,
  pub readonly repeat: Repeat,
}
  claim @width > 0 and @rows.size > 0
  claim every row in @rows { row.size == @width }
  claim 0 < @repeat.threads <= @width and 0 < @repeat.rows <= @rows.size
  claim is_tiled(@rows, @rows, @repeat)

// The bottom left corner of `tile` repeats rightward and upward, and may be cut short at the end.
pub spec fn is_tiled(rows: [[Bool]], tile: [[Bool]], repeat: Repeat) -> Bool {
  repeat.threads > 0 and 0 < repeat.rows <= tile.size and every row, cells in rows {
    every thread, is_over in cells {
      tile[row % repeat.rows].get(thread % repeat.threads) == is_over
    }
  }
}

// Returns none unless the rows make a rectangle of at least one cell.
pub fn Grid.of_rows(take rows: List<List<Bool>>) -> Grid? {
  width = (try rows.first()).size
  repeat = Repeat { threads: width, rows: rows.size }
  if width > 0 and rows.all(row => row.size == width) { Grid { width, rows, repeat } } else { none }
}

pub fn Grid.height(self) -> Size { @rows.size }

pub fn Grid.is_one_repeat(self) -> Bool { @width == @repeat.threads and @height() == @repeat.rows }

// Returns a cloth of another size, made of the same repeat.
pub fn Grid.resized(self, width: Size, height: Size) -> Grid {
  require width >= @repeat.threads and height >= @repeat.rows
  claim result.width == width and result.rows.size == height and result.repeat == @repeat
  claim is_tiled(result.rows, @rows, @repeat)

  if width == @width and height == @height() { return self }
  widened = List.filled_by(@repeat.rows, row => {
    List.filled_by(width, thread => @rows[row][thread % @repeat.threads])
  })

  Grid { width, rows: List.filled_by(height, row => widened[row % @repeat.rows]), repeat: @repeat }
}

const smallest_swatch = 24

spec fn is_enough_to_watch(size: Int, step: Int) -> Bool { size >= 2 * step and size >= 24 }

// Whole steps have been taken off `size` for as long as enough remained.
pub spec fn is_cut_down(left: Int, size: Int, step: Int) -> Bool {
  step > 0
    and left <= size
    and (size - left) % step == 0
    and (left == size or is_enough_to_watch(left, step))
    and not is_enough_to_watch(left - step, step)
}

pub spec fn Grid.is_corner_of(self, cloth: Grid) -> Bool {
  @width <= cloth.width and @rows.size <= cloth.rows.size and every row, cells in @rows {
    every thread, is_over in cells { is_over == cloth.rows[row][thread] }
  }
}

fn cut_down(size: Size, step: Size) -> Size {
  require step > 0
  claim is_cut_down(result, size, step)

  least = max(2 * step, smallest_swatch)
  if size < least { size } else { least + (size - least) % step }
}

// The bottom left corner that the picture weaves. Only whole repeats and rounds are left out, so
// its edges are the cloth's.
pub fn Grid.swatch(self) -> Grid {
  claim result.is_corner_of(self) and result.repeat == @repeat
  claim is_cut_down(result.width, @width, @repeat.threads)
  claim is_cut_down(result.rows.size, @rows.size, @repeat.round())
  claim every row, cells in result.rows { cells[result.width - 1] == @rows[row][@width - 1] }

  @resized(cut_down(@width, @repeat.threads), cut_down(@height(), @repeat.round()))
}

pub spec fn Grid.cells_of(self, thread: Int) -> List<Bool> {
  @rows.map(cells => cells.get(thread) == true)
}

pub fn Grid.column(self, thread: Size) -> List<Bool> {
  require thread < @width
  claim result == @cells_of(thread)

  @rows.map(cells => cells[thread])
}

// Lines and columns count from 1, as a text editor's do.
pub type ParseError =
  | empty
  | not_a_cell(line: Int, column: Int)
  | uneven(line: Int, cells: Int, expected: Int)

pub fn ParseError.message(self) -> Text {
  match self {
    :empty => "the pattern has no rows"
    :not_a_cell(line, column) =>
      "line {line}, column {column}: write # (or X or 1) where the lengthwise thread is on top, "
        + "and . (or - or 0) where it's underneath"
    :uneven(line, cells, expected) =>
      "line {line} has {cells.with_noun("cell", "cells")}, but the lines above it have {expected}"
  }
}

table parse_cell(symbol: u8) -> Bool? {
  '#' or 'X' or 'x' or '1' => true
  '.' or '-' or '0'        => false
  else                     => none
}

spec fn means_over(symbol: u8) -> Bool { symbol is '#' | 'X' | 'x' | '1' }
spec fn means_under(symbol: u8) -> Bool { symbol is '.' | '-' | '0' }

spec fn is_all_cells(line: [u8]) -> Bool {
  every symbol in line { means_over(symbol) or means_under(symbol) }
}

spec fn spells(line: [u8], cells: [Bool]) -> Bool {
  line.size == cells.size and every at, is_over in cells {
    if is_over { means_over(line[at]) } else { means_under(line[at]) }
  }
}

fn parse_row(line: Str, line_number: Int) -> List<Bool> {
  claim succeeds == is_all_cells(line)
  claim if succeeds { spells(line, result) }

  var cells = List<Bool>()
  for at, symbol in line.bytes {
    cells.push(parse_cell(symbol) else fail ParseError.not_a_cell(line_number, at + 1))
  }

  cells
}

const byte_order_mark = "\u{feff}"

// A space before or between cells is refused, since it could mean either a gap or an empty cell.
pub fn parse(text: Str) -> Grid {
  spec all_lines = text.trim_prefix(byte_order_mark).lines()
  spec lines = all_lines.filter(line => not line.is_blank())

  // The grid is what she wrote, cell for cell, from the bottom line up.
  claim if succeeds {
    result.rows.size == lines.size
      and every row, cells in result.rows { spells(lines[lines.size - 1 - row].trim_end(), cells) }
  }

  claim if succeeds {
    result.repeat.threads == result.width and result.repeat.rows == lines.size
  }

  // Any rectangle of cells is accepted, and nothing else is.
  claim succeeds
    == (lines.size > 0 and every line in lines {
      is_all_cells(line.trim_end()) and line.trim_end().size == lines[0].trim_end().size > 0
    })

  var rows = List<List<Bool>>()
  for index, line in text.trim_prefix(byte_order_mark).lines() {
    invariant rows.size == all_lines[..index].filter(each => not each.is_blank()).size
    invariant rows.size <= lines.size and every at, cells in rows {
      spells(lines[at].trim_end(), cells) and cells.size == rows[0].size
    }

    if line.is_blank() { continue }
    cells = parse_row(line.trim_end(), index + 1)
    if rows.first() is some(first) and first.size != cells.size {
      fail ParseError.uneven(index + 1, cells.size, first.size)
    }

    rows.push(cells)
  }

  rows.reverse()
  Grid.of_rows(rows) else fail ParseError.empty
}
