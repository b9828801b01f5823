// Pages for a cloth that's made by repeating the grid.
import server/scenarios
import ../main { instructions_for, with_tool }
import ../samples { waffle }

test "a loose stretch runs across the join between two repeats" with scenarios {
  with_tool(() => {
    expect instructions_for("###.##").ends_with("Loose stretches: none.\n")
    expect instructions_for("###.##", "--threads 9")
      .ends_with("1, which may snag.\n  row 1 is loose on the back over threads 5 to 9\n")
  })
}

test "a wider cloth lists the grid's threads once, and takes its side from its own edges"
    with scenarios {
  pattern = "#..#\n..##\n.##.\n##..\n"
  with_tool(() => {
    expect instructions_for(pattern, "--threads 13") == """
      13 lengthwise threads and 4 rows, on 4 frames and 4 pedals.

      Threading: each lengthwise thread's frame, from the left. Frame 1 is nearest you.
        1 2 3 4
        Repeat these until you have 13 threads. Whole repeats: 3. Extra threads: 1.
        Threads on each frame: 4 3 3 3

      Tie-up: the frames that each pedal lifts. Pedal 1 is on your left.
        pedal 1 (left foot): frames 3 4
        pedal 2 (left foot): frames 1 2
        pedal 3 (right foot): frames 2 3
        pedal 4 (right foot): frames 1 4

      Pedal sequence: row 1 is the bottom line of your grid, as cloth grows away from you.
        Start the shuttle from the left.
        row 1: left foot on 2, lifting frames 1 2
        row 2: right foot on 3, lifting frames 2 3
        row 3: left foot on 1, lifting frames 3 4; first wrap the left edge
        row 4: right foot on 4, lifting frames 1 4
        Steps from one pedal to another that change feet: 3 of 3.
        Turns to wrap: 1 of 3. Pass the shuttle around the edge thread by hand.

      Loose stretches: none.

      """
  })
}

test "a round is twice the grid's rows if their number is odd" with scenarios {
  pattern = "..#\n.#.\n#..\n"
  with_tool(() => {
    expect instructions_for(pattern, "--threads 7 --rows 20") == """
      7 lengthwise threads and 20 rows, on 3 frames and 3 pedals.

      Threading: each lengthwise thread's frame, from the left. Frame 1 is nearest you.
        1 2 3
        Repeat these until you have 7 threads. Whole repeats: 2. Extra threads: 1.
        Threads on each frame: 3 2 2

      Tie-up: the frames that each pedal lifts. Pedal 1 is on your left.
        pedal 1 (left foot): frame 1
        pedal 2 (right foot): frame 2
        pedal 3 (right foot): frame 3

      Pedal sequence: row 1 is the bottom line of your grid, as cloth grows away from you.
        Start the shuttle from the left.
        row 1: left foot on 1, lifting frame 1
        row 2: right foot on 2, lifting frame 2
        row 3: right foot on 3, lifting frame 3; first wrap the left edge
        row 4: left foot on 1, lifting frame 1
        row 5: right foot on 2, lifting frame 2
        row 6: right foot on 3, lifting frame 3; first wrap the right edge
        Repeat these until you have 20 rows. Whole repeats: 3. Extra rows: 2.
        Steps from one pedal to another that change feet: 13 of 19.
        Turns to wrap: 6 of 19. Pass the shuttle around the edge thread by hand.

      Loose stretches: none.

      """
  })
}

test "the turn between rounds is wrapped, except the first time" with scenarios {
  pattern = "##..\n..##\n..##\n##..\n"
  with_tool(() => {
    expect instructions_for(pattern, "--rows 12") == """
      4 lengthwise threads and 12 rows, on 2 frames and 2 pedals.

      Threading: each lengthwise thread's frame, from the left. Frame 1 is nearest you.
        1 1 2 2
        Threads on each frame: 2 2

      Tie-up: the frames that each pedal lifts. Pedal 1 is on your left.
        pedal 1 (left foot): frame 1
        pedal 2 (right foot): frame 2

      Pedal sequence: row 1 is the bottom line of your grid, as cloth grows away from you.
        Start the shuttle from the left.
        row 1: left foot on 1, lifting frame 1; first wrap the left edge, except the first time
        row 2: right foot on 2, lifting frame 2
        row 3: right foot on 2, lifting frame 2; first wrap the left edge
        row 4: left foot on 1, lifting frame 1
        Repeat these until you have 12 rows. Whole repeats: 3. Extra rows: 0.
        Steps from one pedal to another that change feet: 6 of 6.
        Turns to wrap: 5 of 11. Pass the shuttle around the edge thread by hand.

      Loose stretches: none.

      """
  })
}

test "a waffle towel is told from one repeat" with scenarios {
  with_tool(() => {
    expect instructions_for(waffle, "-f 5 --threads 433 --rows 721") == """
      433 lengthwise threads and 721 rows, on 5 frames and 5 pedals.

      Threading: each lengthwise thread's frame, from the left. Frame 1 is nearest you.
        1 2 3 4 5   4 3 2
        Repeat these until you have 433 threads. Whole repeats: 54. Extra threads: 1.
        Threads on each frame: 55 108 108 108 54

      Tie-up: the frames that each pedal lifts. Pedal 1 is on your left.
        pedal 1 (left foot): frames 1 2 3 5
        pedal 2 (left foot): frames 1 3
        pedal 3 (left foot): frame 1
        pedal 4 (right foot): frame 2
        pedal 5 (right foot): frames 1 2 4

      Pedal sequence: row 1 is the bottom line of your grid, as cloth grows away from you.
        Start the shuttle from the left.
        row 1: left foot on 3, lifting frame 1
        row 2: right foot on 4, lifting frame 2
        row 3: left foot on 2, lifting frames 1 3
        row 4: right foot on 5, lifting frames 1 2 4; first wrap the right edge
        row 5: left foot on 1, lifting frames 1 2 3 5; first wrap the left edge
        row 6: right foot on 5, lifting frames 1 2 4; first wrap the right edge
        row 7: left foot on 2, lifting frames 1 3; first wrap the left edge
        row 8: right foot on 4, lifting frame 2
        Repeat these until you have 721 rows. Whole repeats: 90. Extra rows: 1.
        Steps from one pedal to another that change feet: 720 of 720.
        Turns to wrap: 360 of 720. Pass the shuttle around the edge thread by hand.

      Loose stretches: 38772, which may snag.
        lengthwise thread 1 is loose on the front over rows 3 to 7, and 4949 more like it
        lengthwise thread 4 is loose on the back over rows 7 to 11, and 4805 more like it
        lengthwise thread 5 is loose on the back over rows 6 to 12, and 4805 more like it
        lengthwise thread 6 is loose on the back over rows 7 to 11, and 4805 more like it
        row 1 is loose on the front over threads 2 to 8, and 4913 more like it
        row 2 is loose on the front over threads 3 to 7, and 4859 more like it
        row 5 is loose on the back over threads 7 to 11, and 4769 more like it
        row 8 is loose on the front over threads 3 to 7, and 4859 more like it

      """
  })
}

test "loose stretches are alike by the grid's rows, and not by the round's" with scenarios {
  pattern = "#.#.##\n.#.#..\n##.#.#\n"
  with_tool(() => {
    expect instructions_for(pattern, "--max-float 2 -f 5 --threads 12 --rows 5") == """
      12 lengthwise threads and 5 rows, on 3 frames and 3 pedals.

      Threading: each lengthwise thread's frame, from the left. Frame 1 is nearest you.
        1 2 3 2 3   1
        Repeat these until you have 12 threads. Whole repeats: 2. Extra threads: 0.
        Threads on each frame: 4 4 4

      Tie-up: the frames that each pedal lifts. Pedal 1 is on your left.
        pedal 1 (left foot): frames 1 2
        pedal 2 (right foot): frame 2
        pedal 3 (right foot): frames 1 3

      Pedal sequence: row 1 is the bottom line of your grid, as cloth grows away from you.
        Start the shuttle from the left.
        row 1: left foot on 1, lifting frames 1 2
        row 2: right foot on 2, lifting frame 2
        row 3: right foot on 3, lifting frames 1 3
        row 4: left foot on 1, lifting frames 1 2; first wrap the right edge
        row 5: right foot on 2, lifting frame 2
        Steps from one pedal to another that change feet: 3 of 4.
        Turns to wrap: 1 of 4. Pass the shuttle around the edge thread by hand.

      Loose stretches: 5, which may snag.
        row 1 is loose on the back over threads 6 to 8, and 1 more like it
        row 2 is loose on the front over threads 5 to 7, and 1 more like it
        row 3 is loose on the back over threads 5 to 7

      """
  })
}

test "threads that are loose from end to end are alike too" with scenarios {
  pattern = "#..\n##.\n...\n.#.\n##.\n##.\n"
  with_tool(() => {
    expect instructions_for(pattern, "-p 2 --threads 6 --rows 13") == """
      6 lengthwise threads and 13 rows, on 3 frames and 2 pedals.

      Threading: each lengthwise thread's frame, from the left. Frame 1 is nearest you.
        1 2 3
        Repeat these until you have 6 threads. Whole repeats: 2. Extra threads: 0.
        Threads on each frame: 2 2 2

      Tie-up: the frames that each pedal lifts. Pedal 1 is on your left.
        pedal 1 (left foot): frame 2
        pedal 2 (right foot): frame 1

      Pedal sequence: row 1 is the bottom line of your grid, as cloth grows away from you.
        Start the shuttle from the left.
        row 1: both feet on 1 and 2, lifting frames 1 2; first wrap the left edge, except the first time
        row 2: both feet on 1 and 2, lifting frames 1 2; first wrap the right edge
        row 3: left foot on 1, lifting frame 2
        row 4: no pedal, lifting no frames; first wrap the right edge
        row 5: both feet on 1 and 2, lifting frames 1 2
        row 6: right foot on 2, lifting frame 1; first wrap the right edge
        Repeat these until you have 13 rows. Whole repeats: 2. Extra rows: 1.
        Rows that take both feet: 7 of 13.
        Turns to wrap: 8 of 12. Pass the shuttle around the edge thread by hand.

      Loose stretches: 4, which may snag.
        lengthwise thread 3 is loose on the back over rows 1 to 13, and 1 more like it
        row 4 is loose on the front over threads 1 to 6, and 1 more like it

      """
  })
}
