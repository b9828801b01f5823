import ./samples { noise }

test "the bottom line is the first row" {
  grid = parse("##.\n..#\n")
  expect grid.rows == [[false, false, true], [true, true, false]]
  expect grid.column(2) == [true, false]
}

test "every way to write a cell" {
  expect parse("#Xx1.-0").rows == [[true, true, true, true, false, false, false]]
}

test "what an editor may add is ignored" {
  expect parse("\u{feff}#. \r\n\r\n.#\t\r\n \n") == parse("#.\n.#")
}

test "a mistake is reported where it is in the file" {
  expect parse(" \n\n") fails :empty
  expect parse("##\n\n#?") fails :not_a_cell(3, 2)
  expect parse("# #") fails :not_a_cell(1, 2)
  expect parse("#\n #") fails :not_a_cell(2, 1)
  expect parse("#█") fails :not_a_cell(1, 2)
  expect parse("##\n\n#") fails :uneven(3, 1, 2)
}

test "any grid reads back as it was written" (first: [Bool; 5], rest: List<[Bool; 5]>) {
  rows = [copy first[..]] + rest.map(row => copy row[..])
  lines = rows.map(row => row.map(is_over => if is_over { "#" } else { "." }).join(""))
  expect parse(lines.join("\n")).rows == rows.reversed()
}

test "any text is read or refused" (text: Text) {
  grid = parse(text) catch _ { return }
  expect grid.height() == text.lines().count(line => not line.is_blank())
}

test "a grid repeats from its bottom left corner, and its last repeat is cut short" {
  cloth = parse("..#\n##.").resized(7, 5)
  expect cloth.rows == parse("##.##.#\n..#..#.\n##.##.#\n..#..#.\n##.##.#").rows
  expect cloth.repeat == Repeat { threads: 3, rows: 2 }
  expect cloth.resized(3, 2) == parse("..#\n##.")
}

// Takes one step off at a time, as she puts it.
fn by_taking_off(size: Int, step: Int) -> Int {
  var left = size
  while (left - step) / step >= 2 and left - step >= 24 { left -= step }
  left
}

test "a swatch loses repeats and rounds while two remain, and 24 threads or rows" {
  (side, round) = each((1, 2), (2, 2), (5, 10), (7, 14), (8, 8), (12, 12), (13, 26), (30, 30))
  pattern = parse(noise(side, side))
  for size in side..130 {
    swatch = pattern.resized(size, size).swatch()
    expect swatch.width == by_taking_off(size, side)
    expect swatch.height() == by_taking_off(size, round)
  }
}

test "the towel's swatch is 25 by 25" {
  swatch = parse(noise(8, 8)).resized(433, 721).swatch()
  expect swatch.width == 25 and swatch.height() == 25
}
