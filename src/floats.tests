import ./grid { parse }
import ./samples { Sample, twill }

test "a stretch is flagged only when it's over the limit" {
  expect find(parse(twill), 2) == []
  expect find(parse(".####."), 4) == []
  expect find(parse(".#####."), 4).map(float => float.stretch) == [Stretch { start: 1, end: 6 }]
}

test "a crosswise thread floats on the back where the lengthwise ones are on top" {
  expect find(parse("###..."), 2) == [
    Float {
      direction: :crosswise,
      thread: 0,
      stretch: Stretch { start: 0, end: 3 },
      is_on_front: false,
    },
    Float {
      direction: :crosswise,
      thread: 0,
      stretch: Stretch { start: 3, end: 6 },
      is_on_front: true,
    },
  ]
}

test "a lengthwise float's rows count from the bottom" {
  expect find(parse("..#\n#..\n..#\n##.\n.##\n##."), 2) == [
    Float {
      direction: :lengthwise,
      thread: 1,
      stretch: Stretch { start: 0, end: 3 },
      is_on_front: true,
    },
    Float {
      direction: :lengthwise,
      thread: 1,
      stretch: Stretch { start: 3, end: 6 },
      is_on_front: false,
    },
  ]
}

test "a thread that's never woven in is flagged however short it is" {
  expect find(parse("#..\n.#."), 9).map(float => (float.direction, float.thread))
    == [(:lengthwise, 2)]
  expect find(parse("#"), 1) == []
}

// Tries every stretch of a thread, given the face that it's on at each crossing.
fn by_trying_all(
  direction: Direction,
  thread: Size,
  on_front: [Bool],
  longest: Int,
) -> List<Float> {
  var floats = List<Float>()
  for start, is_on_front in on_front {
    for end in start + 1..=on_front.size {
      is_held_at_ends = on_front.get(start - 1) != is_on_front and on_front.get(end) != is_on_front
      is_long = end - start > longest or (end - start == on_front.size and on_front.size >= 2)
      if is_long and is_held_at_ends and not on_front[start..end].has(not is_on_front) {
        floats.push(Float { direction, thread, stretch: Stretch { start, end }, is_on_front })
      }
    }
  }

  floats
}

type Limit = Size where 1 <= it <= 6

test "each loose stretch is listed once, thread by thread" (sample: Sample, longest: Limit) {
  pattern = sample.grid()
  var expected = List<Float>()
  for thread in 0..pattern.width {
    expected += by_trying_all(
      :lengthwise,
      thread,
      pattern.rows.map(cells => cells[thread]),
      longest,
    )
  }

  for row, cells in pattern.rows {
    expected += by_trying_all(:crosswise, row, cells.map(is_over => not is_over), longest)
  }

  expect find(pattern, longest) == expected
}
