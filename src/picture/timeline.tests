import ./reading { attribute, value_at }

const clock = Timeline { rows: 3, pace: 2s }

test "a track holds still between its moves" {
  svg = clock.while_pressed([0], [1], row => row == 1).fade("").xml()
  expect [50, 111, 129, 183, 201, 499].map(tick => value_at(svg, clock, tick)[0])
    == [0, 0, 1, 1, 0, 0]
  expect attribute(svg, "dur") == "10.000s"
}

test "a jump takes no time" {
  var track = clock.track([1, 2])
  track.jump_after(0, :beat, [3, 4])
  svg = track.transform(:translate, "").xml()
  expect value_at(svg, clock, 82) == [1, 2] and value_at(svg, clock, 83) == [3, 4]
}

test "a viewer that can't animate shows the last value" {
  var track = clock.track([0, 0])
  track.move(2, :release, [0, 9])
  expect attribute(track.transform(:translate, "").xml(), "transform") == "translate(0 9)"
}

test "a part that never moves has no animation" {
  expect clock.track([0]).fade("").xml() == "<g opacity='0'></g>\n"
}

test "times stay exact in a long cloth" {
  long = Timeline { rows: 1_000_000, pace: 1s }
  var track = long.track([0])
  track.jump_after(999_999, :beat, [1])
  svg = track.fade("").xml()
  expect value_at(svg, long, 99_999_982) == [0] and value_at(svg, long, 99_999_983) == [1]
}
