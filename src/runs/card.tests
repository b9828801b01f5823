// Pages that give the pedal sequence as a card.
import server/scenarios
import ../main { instructions_for, with_tool }

test "a card for eight rows of a twill" with scenarios {
  pattern = "#..##..#\n..##..##\n.##..##.\n##..##..\n#..##..#\n..##..##\n.##..##.\n##..##..\n"
  with_tool(() => {
    expect instructions_for(pattern, "--card") == """
      8 lengthwise threads and 8 rows, on 4 frames and 4 pedals.

      Threading: each lengthwise thread's frame, from the left. Frame 1 is nearest you.
        1 2 3 4 1   2 3 4

      Tie-up: the frames that each pedal lifts. Pedal 1 is on your left.
        pedal 1 (left foot): frames 3 4
        pedal 2 (left foot): frames 1 2
        pedal 3 (right foot): frames 2 3
        pedal 4 (right foot): frames 1 4

      Pedal sequence: row 1 is the bottom line of your grid, as cloth grows away from you.
        Start the shuttle from the right.
        2 3 1 4 2   3 1 4
        Steps from one pedal to another that change feet: 7 of 7.

      Loose stretches: none.

      """
  })
}

test "a card holds one round, and is repeated as the rows' lines are" with scenarios {
  pattern = "#..#\n..##\n.##.\n##..\n"
  with_tool(() => {
    expect instructions_for(pattern, "--card --threads 120 --rows 902") == """
      120 lengthwise threads and 902 rows, on 4 frames and 4 pedals.

      Threading: each lengthwise thread's frame, from the left. Frame 1 is nearest you.
        1 2 3 4
        Repeat these until you have 120 threads. Whole repeats: 30. Extra threads: 0.
        Threads on each frame: 30 30 30 30

      Tie-up: the frames that each pedal lifts. Pedal 1 is on your left.
        pedal 1 (left foot): frames 3 4
        pedal 2 (left foot): frames 1 2
        pedal 3 (right foot): frames 2 3
        pedal 4 (right foot): frames 1 4

      Pedal sequence: row 1 is the bottom line of your grid, as cloth grows away from you.
        Start the shuttle from the right.
        2 3 1 4
        Repeat these until you have 902 rows. Whole repeats: 225. Extra rows: 2.
        Steps from one pedal to another that change feet: 901 of 901.

      Loose stretches: none.

      """
  })
}

test "a card joins the pedals of a row that takes both feet" with scenarios {
  pattern = "#...\n..##\n..#.\n#..#\n.##.\n#...\n..##\n"
  with_tool(() => {
    expect instructions_for(pattern, "--card -p 4") == """
      4 lengthwise threads and 7 rows, on 4 frames and 4 pedals.

      Threading: each lengthwise thread's frame, from the left. Frame 1 is nearest you.
        1 2 3 4

      Tie-up: the frames that each pedal lifts. Pedal 1 is on your left.
        pedal 1 (left foot): frame 1
        pedal 2 (left foot): frame 3
        pedal 3 (right foot): frame 4
        pedal 4 (right foot): frames 2 3

      Pedal sequence: row 1 is the bottom line of your grid, as cloth grows away from you.
        Start the shuttle from the left.
        2+3 1 4 1+3 2   2+3 1
        Steps from one pedal to another that change feet: 1 of 1.
        Rows that take both feet: 3 of 7.

      Loose stretches: none.

      """
  })
}

test "a card has a dash for a row that takes no pedal" with scenarios {
  pattern = "#.#.\n....\n####\n.#.#\n#.#.\n"
  with_tool(() => {
    expect instructions_for(pattern, "--card") == """
      4 lengthwise threads and 5 rows, on 2 frames and 3 pedals.

      Threading: each lengthwise thread's frame, from the left. Frame 1 is nearest you.
        1 2 1 2

      Tie-up: the frames that each pedal lifts. Pedal 1 is on your left.
        pedal 1 (left foot): frames 1 2
        pedal 2 (left foot): frame 1
        pedal 3 (right foot): frame 2

      Pedal sequence: row 1 is the bottom line of your grid, as cloth grows away from you.
        Start the shuttle from the left.
        2 3 1 - 2
        Steps from one pedal to another that change feet: 2 of 2.

      Loose stretches: 2, which may snag.
        row 3 is loose on the back over threads 1 to 4
        row 4 is loose on the front over threads 1 to 4

      """
  })
}

test "a card has twenty rows to a line" with scenarios {
  pattern = "..##\n.##.\n##..\n#..#\n".repeat(5) + "..##\n.##.\n##..\n"
  with_tool(() => {
    expect instructions_for(pattern, "--card") == """
      4 lengthwise threads and 23 rows, on 4 frames and 4 pedals.

      Threading: each lengthwise thread's frame, from the left. Frame 1 is nearest you.
        1 2 3 4

      Tie-up: the frames that each pedal lifts. Pedal 1 is on your left.
        pedal 1 (left foot): frames 3 4
        pedal 2 (left foot): frames 1 2
        pedal 3 (right foot): frames 2 3
        pedal 4 (right foot): frames 1 4

      Pedal sequence: row 1 is the bottom line of your grid, as cloth grows away from you.
        Start the shuttle from the right.
        2 3 1 4 2   3 1 4 2 3   1 4 2 3 1   4 2 3 1 4
        2 3 1
        Steps from one pedal to another that change feet: 22 of 22.

      Loose stretches: none.

      """
  })
}

test "a card stops at the cloth's last row, even within a round" with scenarios {
  pattern = "#.#\n.##\n#..\n"
  with_tool(() => {
    expect instructions_for(pattern, "--card --rows 4") == """
      3 lengthwise threads and 4 rows, on 3 frames and 3 pedals.

      Threading: each lengthwise thread's frame, from the left. Frame 1 is nearest you.
        1 2 3
        Threads on each frame: 1 1 1

      Tie-up: the frames that each pedal lifts. Pedal 1 is on your left.
        pedal 1 (left foot): frame 1
        pedal 2 (right foot): frames 2 3
        pedal 3 (right foot): frames 1 3

      Pedal sequence: row 1 is the bottom line of your grid, as cloth grows away from you.
        Start the shuttle from the left.
        1 2 3 1
        Steps from one pedal to another that change feet: 2 of 3.

      Loose stretches: none.

      """
  })
}

test "a card's numbers aren't padded" with scenarios {
  pattern = """
    #.#..##..#.#
    .#..##..#.##
    #..##..#.##.
    ..##..#.##.#
    .##..#.##.#.
    ##..#.##.#..
    #..#.##.#..#
    ..#.##.#..##
    .#.##.#..##.
    #.##.#..##..
    .##.#..##..#
    ##.#..##..#.
    """
  with_tool(() => {
    expect instructions_for(pattern, "--card -f 12") == """
      12 lengthwise threads and 12 rows, on 12 frames and 12 pedals.

      Threading: each lengthwise thread's frame, from the left. Frame 1 is nearest you.
        1 2 3 4 5   6 7 8 9 10   11 12

      Tie-up: the frames that each pedal lifts. Pedal 1 is on your left.
        pedal 1 (left foot): frames 2 5 6 9 11 12
        pedal 2 (left foot): frames 3 4 7 9 10 12
        pedal 3 (left foot): frames 1 2 5 7 8 10
        pedal 4 (left foot): frames 3 5 6 8 11 12
        pedal 5 (left foot): frames 1 3 4 6 9 10
        pedal 6 (left foot): frames 1 2 4 7 8 11
        pedal 7 (right foot): frames 2 3 5 8 9 12
        pedal 8 (right foot): frames 2 4 5 7 10 11
        pedal 9 (right foot): frames 1 4 6 7 9 12
        pedal 10 (right foot): frames 2 3 6 8 9 11
        pedal 11 (right foot): frames 1 4 5 8 10 11
        pedal 12 (right foot): frames 1 3 6 7 10 12

      Pedal sequence: row 1 is the bottom line of your grid, as cloth grows away from you.
        Start the shuttle from the right.
        6 7 5 8 4   9 3 10 2 11   1 12
        Steps from one pedal to another that change feet: 11 of 11.

      Loose stretches: none.

      """
  })
}

test "a card is followed by the turns to wrap, which are repeated with it" with scenarios {
  pattern = "#..\n##.\n...\n.#.\n##.\n##.\n"
  with_tool(() => {
    page = instructions_for(pattern, "--card -p 2 --threads 6 --rows 13")
    expect page.split_text("\n\n").get(3) == """
      Pedal sequence: row 1 is the bottom line of your grid, as cloth grows away from you.
        Start the shuttle from the left.
        1+2 1+2 1 - 1+2   2
        Wrap the left edge before row 1 of the card, except the first time.
        Wrap the right edge before rows 2 4 6 of the card.
        Repeat these until you have 13 rows. Whole repeats: 2. Extra rows: 1.
        Rows that take both feet: 7 of 13.
        Turns to wrap: 8 of 12. Pass the shuttle around the edge thread by hand.
      """
  })
}

test "she's told how many of the cloth's rows have a foot reach across" with scenarios {
  pattern = "##.\n.##\n##.\n#.#\n..#\n.##\n.#.\n#..\n"
  with_tool(() => {
    expect instructions_for(pattern, "-p 3 --rows 20 --card") == """
      3 lengthwise threads and 20 rows, on 3 frames and 3 pedals.

      Threading: each lengthwise thread's frame, from the left. Frame 1 is nearest you.
        1 2 3
        Threads on each frame: 1 1 1

      Tie-up: the frames that each pedal lifts. Pedal 1 is on your left.
        pedal 1 (left foot): frame 3
        pedal 2 (left foot): frame 1
        pedal 3 (right foot): frame 2

      Pedal sequence: row 1 is the bottom line of your grid, as cloth grows away from you.
        Start the shuttle from the right.
        2 3 1+3 1 1+2   2+3 1+3 2+3
        Wrap the right edge before row 1 of the card, except the first time.
        Wrap the left edge before rows 4 6 of the card.
        Wrap the right edge before row 5 of the card.
        Repeat these until you have 20 rows. Whole repeats: 2. Extra rows: 4.
        Steps from one pedal to another that change feet: 3 of 3.
        Rows that take both feet: 11 of 20.
        Rows where one foot reaches across: 2 of 20. Put your left foot on the lower number.
        Turns to wrap: 9 of 19. Pass the shuttle around the edge thread by hand.

      Loose stretches: none.

      """
  })
}

test "seventeen pedals are shared between her feet, though not every split is tried"
    with scenarios {
  rows = ".#... .##.# ##.## ..### .#.## #.##. ..#.. .#### ####. ...## ..#.# ####. ##..# ...#. "
    + "...#. ...## .##.. ..### ###.. ##.## ..#.. #.### ##... #..#. ...## #..#. #...."
  with_tool(() => {
    expect instructions_for(rows.replace(" ", "\n"), "-f 5 -p 17 --max-float 9 --card") == """
      5 lengthwise threads and 27 rows, on 5 frames and 17 pedals.

      Threading: each lengthwise thread's frame, from the left. Frame 1 is nearest you.
        1 2 3 4 5

      Tie-up: the frames that each pedal lifts. Pedal 1 is on your left.
        pedal 1 (left foot): frames 2 3 5
        pedal 2 (left foot): frames 2 4 5
        pedal 3 (left foot): frames 1 2 5
        pedal 4 (left foot): frames 1 2 3
        pedal 5 (left foot): frame 3
        pedal 6 (left foot): frames 3 5
        pedal 7 (left foot): frames 1 2
        pedal 8 (left foot): frames 4 5
        pedal 9 (left foot): frame 1
        pedal 10 (right foot): frames 1 4
        pedal 11 (right foot): frames 1 2 4 5
        pedal 12 (right foot): frames 3 4 5
        pedal 13 (right foot): frames 2 3
        pedal 14 (right foot): frame 4
        pedal 15 (right foot): frames 1 2 3 4
        pedal 16 (right foot): frames 1 3 4
        pedal 17 (right foot): frame 2

      Pedal sequence: row 1 is the bottom line of your grid, as cloth grows away from you.
        Start the shuttle from the right.
        9 10 8 10 7   6+10 5 11 4 12   13 8 14 14 3   15 6 8 15 8+13
        5 16 2 12 11   1 17
        Wrap the left edge before rows 2 6 12 14 16 18 24 of the card.
        Wrap the right edge before rows 5 25 of the card.
        Steps from one pedal to another that change feet: 18 of 21.
        Rows that take both feet: 2 of 27.
        Turns to wrap: 9 of 26. Pass the shuttle around the edge thread by hand.

      Loose stretches: none.

      """
  })
}
