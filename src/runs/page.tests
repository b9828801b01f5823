// Whole pages, for a cloth of the grid's own size.
import server/scenarios { run_command, write_file }
import ../main { instructions_for, with_tool }

test "the instructions for a twill" with scenarios {
  with_tool(() => {
    expect run_command("twill -o out.svg").stdout == """
      4 lengthwise threads and 4 rows, on 4 frames and 4 pedals.

      Threading: each lengthwise thread's frame, from the left. Frame 1 is nearest you.
        1 2 3 4

      Tie-up: the frames that each pedal lifts. Pedal 1 is on your left.
        pedal 1 (left foot): frames 3 4
        pedal 2 (left foot): frames 1 2
        pedal 3 (right foot): frames 2 3
        pedal 4 (right foot): frames 1 4

      Pedal sequence: row 1 is the bottom line of your grid, as cloth grows away from you.
        Start the shuttle from the right.
        row 1: left foot on 2, lifting frames 1 2
        row 2: right foot on 3, lifting frames 2 3
        row 3: left foot on 1, lifting frames 3 4
        row 4: right foot on 4, lifting frames 1 4
        Steps from one pedal to another that change feet: 3 of 3.

      Loose stretches: none.

      """
  })
}

test "a twill starts from the right, which catches both edges" with scenarios {
  with_tool(() => {
    write_file("out.svg", "<svg xmlns='http://www.w3.org/2000/svg'></svg>\n")
    expect instructions_for("#..##..#\n..##..##\n.##..##.\n##..##..\n") == """
      8 lengthwise threads and 4 rows, on 4 frames and 4 pedals.

      Threading: each lengthwise thread's frame, from the left. Frame 1 is nearest you.
        1 2 3 4 1   2 3 4

      Tie-up: the frames that each pedal lifts. Pedal 1 is on your left.
        pedal 1 (left foot): frames 3 4
        pedal 2 (left foot): frames 1 2
        pedal 3 (right foot): frames 2 3
        pedal 4 (right foot): frames 1 4

      Pedal sequence: row 1 is the bottom line of your grid, as cloth grows away from you.
        Start the shuttle from the right.
        row 1: left foot on 2, lifting frames 1 2
        row 2: right foot on 3, lifting frames 2 3
        row 3: left foot on 1, lifting frames 3 4
        row 4: right foot on 4, lifting frames 1 4
        Steps from one pedal to another that change feet: 3 of 3.

      Loose stretches: none.

      """
  })
}

test "basket weave is wrapped where a row would pull the last one out" with scenarios {
  with_tool(() => {
    expect instructions_for("..##\n..##\n##..\n##..\n") == """
      4 lengthwise threads and 4 rows, on 2 frames and 2 pedals.

      Threading: each lengthwise thread's frame, from the left. Frame 1 is nearest you.
        1 1 2 2

      Tie-up: the frames that each pedal lifts. Pedal 1 is on your left.
        pedal 1 (left foot): frame 1
        pedal 2 (right foot): frame 2

      Pedal sequence: row 1 is the bottom line of your grid, as cloth grows away from you.
        Start the shuttle from the left.
        row 1: left foot on 1, lifting frame 1
        row 2: left foot on 1, lifting frame 1; first wrap the right edge
        row 3: right foot on 2, lifting frame 2
        row 4: right foot on 2, lifting frame 2; first wrap the right edge
        Steps from one pedal to another that change feet: 1 of 1.
        Turns to wrap: 2 of 3. Pass the shuttle around the edge thread by hand.

      Loose stretches: none.

      """
  })
}

test "a plain weave needs no wraps from either side, so it starts from the left" with scenarios {
  with_tool(() => {
    expect instructions_for(".#.#.\n#.#.#\n.#.#.\n#.#.#\n") == """
      5 lengthwise threads and 4 rows, on 2 frames and 2 pedals.

      Threading: each lengthwise thread's frame, from the left. Frame 1 is nearest you.
        1 2 1 2 1

      Tie-up: the frames that each pedal lifts. Pedal 1 is on your left.
        pedal 1 (left foot): frame 1
        pedal 2 (right foot): frame 2

      Pedal sequence: row 1 is the bottom line of your grid, as cloth grows away from you.
        Start the shuttle from the left.
        row 1: left foot on 1, lifting frame 1
        row 2: right foot on 2, lifting frame 2
        row 3: left foot on 1, lifting frame 1
        row 4: right foot on 2, lifting frame 2
        Steps from one pedal to another that change feet: 3 of 3.

      Loose stretches: none.

      """
  })
}

test "a twill that reverses is wrapped at both edges" with scenarios {
  with_tool(() => {
    expect instructions_for("##..\n.##.\n..##\n#..#\n..##\n.##.\n##..\n#..#\n##..\n.##.\n..##\n")
      == """
        4 lengthwise threads and 11 rows, on 4 frames and 4 pedals.

        Threading: each lengthwise thread's frame, from the left. Frame 1 is nearest you.
          1 2 3 4

        Tie-up: the frames that each pedal lifts. Pedal 1 is on your left.
          pedal 1 (left foot): frames 1 2
          pedal 2 (left foot): frames 3 4
          pedal 3 (right foot): frames 2 3
          pedal 4 (right foot): frames 1 4

        Pedal sequence: row 1 is the bottom line of your grid, as cloth grows away from you.
          Start the shuttle from the left.
          row  1: left foot on 2, lifting frames 3 4
          row  2: right foot on 3, lifting frames 2 3
          row  3: left foot on 1, lifting frames 1 2
          row  4: right foot on 4, lifting frames 1 4
          row  5: left foot on 1, lifting frames 1 2; first wrap the left edge
          row  6: right foot on 3, lifting frames 2 3; first wrap the right edge
          row  7: left foot on 2, lifting frames 3 4; first wrap the left edge
          row  8: right foot on 4, lifting frames 1 4; first wrap the right edge
          row  9: left foot on 2, lifting frames 3 4
          row 10: right foot on 3, lifting frames 2 3
          row 11: left foot on 1, lifting frames 1 2
          Steps from one pedal to another that change feet: 10 of 10.
          Turns to wrap: 4 of 10. Pass the shuttle around the edge thread by hand.

        Loose stretches: none.

        """
  })
}

test "the shuttle turns around a row that lifts nothing" with scenarios {
  with_tool(() => {
    expect instructions_for("#..\n##.\n...\n.#.\n#..\n", "-p 2") == """
      3 lengthwise threads and 5 rows, on 3 frames and 2 pedals.

      Threading: each lengthwise thread's frame, from the left. Frame 1 is nearest you.
        1 2 3

      Tie-up: the frames that each pedal lifts. Pedal 1 is on your left.
        pedal 1 (left foot): frame 1
        pedal 2 (right foot): frame 2

      Pedal sequence: row 1 is the bottom line of your grid, as cloth grows away from you.
        Start the shuttle from the right.
        row 1: left foot on 1, lifting frame 1
        row 2: right foot on 2, lifting frame 2
        row 3: no pedal, lifting no frames; first wrap the right edge
        row 4: both feet on 1 and 2, lifting frames 1 2
        row 5: left foot on 1, lifting frame 1; first wrap the right edge
        Steps from one pedal to another that change feet: 1 of 1.
        Rows that take both feet: 1 of 5.
        Turns to wrap: 2 of 4. Pass the shuttle around the edge thread by hand.

      Loose stretches: 2, which may snag.
        lengthwise thread 3 is loose on the back over rows 1 to 5
        row 3 is loose on the front over threads 1 to 3

      """
  })
}

test "a single row has no turns" with scenarios {
  with_tool(() => {
    expect instructions_for("#.#.\n") == """
      4 lengthwise threads and 1 row, on 2 frames and 1 pedal.

      Threading: each lengthwise thread's frame, from the left. Frame 1 is nearest you.
        1 2 1 2

      Tie-up: the frames that each pedal lifts. Pedal 1 is on your left.
        pedal 1 (left foot): frame 1

      Pedal sequence: row 1 is the bottom line of your grid, as cloth grows away from you.
        Start the shuttle from the left.
        row 1: left foot on 1, lifting frame 1

      Loose stretches: none.

      """
  })
}

test "a single thread is at both edges" with scenarios {
  with_tool(() => {
    expect instructions_for(".\n#\n#\n#\n", "--max-float 2") == """
      1 lengthwise thread and 4 rows, on 1 frame and 1 pedal.

      Threading: each lengthwise thread's frame, from the left. Frame 1 is nearest you.
        1

      Tie-up: the frames that each pedal lifts. Pedal 1 is on your left.
        pedal 1 (left foot): frame 1

      Pedal sequence: row 1 is the bottom line of your grid, as cloth grows away from you.
        Start the shuttle from the left.
        row 1: left foot on 1, lifting frame 1
        row 2: left foot on 1, lifting frame 1; first wrap the right edge
        row 3: left foot on 1, lifting frame 1; first wrap the left edge
        row 4: no pedal, lifting no frames
        Turns to wrap: 2 of 3. Pass the shuttle around the edge thread by hand.

      Loose stretches: 1, which may snag.
        lengthwise thread 1 is loose on the front over rows 1 to 3

      """
  })
}

test "pedals that are pressed together are kept apart, at the cost of changes of feet"
    with scenarios {
  pattern = ".##.\n..#.\n#...\n..##\n##.#\n#.##\n..#.\n.##.\n####\n#..#\n"
  with_tool(() => {
    expect instructions_for(pattern) == """
      4 lengthwise threads and 10 rows, on 4 frames and 6 pedals.

      Threading: each lengthwise thread's frame, from the left. Frame 1 is nearest you.
        1 2 3 4

      Tie-up: the frames that each pedal lifts. Pedal 1 is on your left.
        pedal 1 (left foot): frame 1
        pedal 2 (left foot): frames 1 2 4
        pedal 3 (left foot): frames 1 4
        pedal 4 (right foot): frames 2 3
        pedal 5 (right foot): frame 3
        pedal 6 (right foot): frames 3 4

      Pedal sequence: row 1 is the bottom line of your grid, as cloth grows away from you.
        Start the shuttle from the left.
        row  1: left foot on 3, lifting frames 1 4
        row  2: both feet on 3 and 4, lifting frames 1 2 3 4; first wrap the right edge
        row  3: right foot on 4, lifting frames 2 3
        row  4: right foot on 5, lifting frame 3; first wrap the right edge
        row  5: both feet on 3 and 5, lifting frames 1 3 4
        row  6: left foot on 2, lifting frames 1 2 4; first wrap the right edge
        row  7: right foot on 6, lifting frames 3 4
        row  8: left foot on 1, lifting frame 1
        row  9: right foot on 5, lifting frame 3
        row 10: right foot on 4, lifting frames 2 3; first wrap the right edge
        Steps from one pedal to another that change feet: 3 of 5.
        Rows that take both feet: 2 of 10.
        Turns to wrap: 4 of 9. Pass the shuttle around the edge thread by hand.

      Loose stretches: 1, which may snag.
        row 2 is loose on the back over threads 1 to 4

      """
  })
}
