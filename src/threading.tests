import ./grid { parse }
import ./samples { Sample, twill }

test "plain weave takes two frames, and a twill four" {
  expect Threading.of(parse("#.#.#\n.#.#.")).frame_of == [0, 1, 0, 1, 0]
  expect Threading.of(parse(twill)).frame_of == [0, 1, 2, 3]
}

test "a thread that never rises still has a frame" {
  expect Threading.of(parse("..#\n..#")) == Threading { frame_of: [0, 0, 1], first_threads: [0, 2] }
}

test "a row's lift raises just the threads that are on top" (sample: Sample) {
  pattern = sample.grid()
  threading = Threading.of(pattern)
  for cells in pattern.rows {
    lift = threading.lift_for(cells)
    expect threading.frame_of.map(frame => lift[frame]) == cells
  }
}
