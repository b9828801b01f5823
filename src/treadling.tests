const ties: List<Lift> = [[true, false, false], [false, true, true], [true, true, false]]

test "a lift takes as few pedals as it can" {
  expect find_press(ties, [false, false, false]) == :rest
  expect find_press(ties, [true, true, false]) == :one(2)
  expect find_press(ties, [true, true, true]) == :two(0, 1)
}

test "pedals that raise too much don't make a lift" {
  expect find_press(ties, [true, false, true]) is none
  expect Treadling.of(ties, [[true, false, false], [false, true, false]]) is none
}
