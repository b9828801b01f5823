import ./grid { parse }
import ./samples { twill }

test "a stretch is flagged only when it's over the limit" {
  expect find(parse(twill), 2) == []
  expect find(parse(".####."), 4) == []
  expect find(parse(".#####."), 4).map(float => float.stretch) == [Stretch { start: 1, end: 6 }]
}

test "a crosswise thread floats on the back where the lengthwise ones are on top" {
  expect find(parse("###..."), 2) == [
    Float {
      direction: :crosswise,
      thread: 0,
      stretch: Stretch { start: 0, end: 3 },
      is_on_front: false,
    },
    Float {
      direction: :crosswise,
      thread: 0,
      stretch: Stretch { start: 3, end: 6 },
      is_on_front: true,
    },
  ]
}

test "a lengthwise float's rows count from the bottom" {
  expect find(parse("..#\n#..\n..#\n##.\n.##\n##."), 2) == [
    Float {
      direction: :lengthwise,
      thread: 1,
      stretch: Stretch { start: 0, end: 3 },
      is_on_front: true,
    },
    Float {
      direction: :lengthwise,
      thread: 1,
      stretch: Stretch { start: 3, end: 6 },
      is_on_front: false,
    },
  ]
}

test "a thread that's never woven in is flagged however short it is" {
  expect find(parse("#..\n.#."), 9).map(float => (float.direction, float.thread))
    == [(:lengthwise, 2)]
  expect find(parse("#"), 1) == []
}
