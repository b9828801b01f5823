// These tests run the real main on a simulated machine.
import file_details
import server/scenarios {
  CommandResult, main_host, read_file, read_file_bytes, run_command, write_file,
}
import ./samples { Sample, noise, twill }

fn with_tool(scene: fn()) {
  scenarios.run(main, autostart: false, files: [("twill", twill)], scene)
}

fn refusal(exit_code: u8, message: Str) -> CommandResult {
  CommandResult { exit_code, stderr: "loom: {message}\n" }
}

test "a pattern comes from a file or from standard input" with scenarios {
  with_tool(() => {
    expect run_command("twill").exit_code == 0
    expect run_command("-", input: twill) == run_command("twill")
  })
}

test "a pattern that can't be read is refused" with scenarios {
  with_tool(() => {
    expect run_command("satin") == refusal(2, "\"satin\": no such file or folder")
    expect run_command("-", input: "") == refusal(2, "the pattern has no rows")
    expect run_command("-", input: "#.\n#")
      == refusal(2, "line 2 has 1 cell, but the lines above it have 2")
    expect run_command("-", input: "#.\n\n#o") == refusal(
      2,
      "line 3, column 2: write # (or X or 1) where the lengthwise thread is on top, "
        + "and . (or - or 0) where it's underneath",
    )
  })
}

test "the instructions for a twill" with scenarios {
  with_tool(() => {
    expect run_command("twill -o out.svg").stdout == """
      4 lengthwise threads and 4 rows, on 4 frames and 4 pedals.

      Threading: each lengthwise thread's frame, from the left. Frame 1 is nearest you.
        1 2 3 4

      Tie-up: the frames that each pedal lifts. Pedal 1 is on your left.
        pedal 1 (left foot): frames 3 4
        pedal 2 (left foot): frames 1 2
        pedal 3 (right foot): frames 2 3
        pedal 4 (right foot): frames 1 4

      Pedal sequence: row 1 is the bottom line of your grid, as cloth grows away from you.
        Start the shuttle from the right.
        row 1: left foot on 2, lifting frames 1 2
        row 2: right foot on 3, lifting frames 2 3
        row 3: left foot on 1, lifting frames 3 4
        row 4: right foot on 4, lifting frames 1 4
        Steps from one pedal to another that change feet: 3 of 3.

      Loose stretches: none.

      """
  })
}

fn instructions_for(pattern: Str, options: Str = "") -> Text {
  result = run_command("- -o out.svg {options}".trim(), input: pattern)
  expect result.exit_code == 0 and result.stderr == ""
  result.stdout
}

test "a twill starts from the right, which catches both edges" with scenarios {
  with_tool(() => {
    write_file("out.svg", "<svg xmlns='http://www.w3.org/2000/svg'></svg>\n")
    expect instructions_for("#..##..#\n..##..##\n.##..##.\n##..##..\n") == """
      8 lengthwise threads and 4 rows, on 4 frames and 4 pedals.

      Threading: each lengthwise thread's frame, from the left. Frame 1 is nearest you.
        1 2 3 4 1   2 3 4

      Tie-up: the frames that each pedal lifts. Pedal 1 is on your left.
        pedal 1 (left foot): frames 3 4
        pedal 2 (left foot): frames 1 2
        pedal 3 (right foot): frames 2 3
        pedal 4 (right foot): frames 1 4

      Pedal sequence: row 1 is the bottom line of your grid, as cloth grows away from you.
        Start the shuttle from the right.
        row 1: left foot on 2, lifting frames 1 2
        row 2: right foot on 3, lifting frames 2 3
        row 3: left foot on 1, lifting frames 3 4
        row 4: right foot on 4, lifting frames 1 4
        Steps from one pedal to another that change feet: 3 of 3.

      Loose stretches: none.

      """
  })
}

test "basket weave is wrapped where a row would pull the last one out" with scenarios {
  with_tool(() => {
    expect instructions_for("..##\n..##\n##..\n##..\n") == """
      4 lengthwise threads and 4 rows, on 2 frames and 2 pedals.

      Threading: each lengthwise thread's frame, from the left. Frame 1 is nearest you.
        1 1 2 2

      Tie-up: the frames that each pedal lifts. Pedal 1 is on your left.
        pedal 1 (left foot): frame 1
        pedal 2 (right foot): frame 2

      Pedal sequence: row 1 is the bottom line of your grid, as cloth grows away from you.
        Start the shuttle from the left.
        row 1: left foot on 1, lifting frame 1
        row 2: left foot on 1, lifting frame 1; first wrap the right edge
        row 3: right foot on 2, lifting frame 2
        row 4: right foot on 2, lifting frame 2; first wrap the right edge
        Steps from one pedal to another that change feet: 1 of 1.
        Turns to wrap: 2 of 3. Pass the shuttle around the edge thread by hand.

      Loose stretches: none.

      """
  })
}

test "a plain weave needs no wraps from either side, so it starts from the left" with scenarios {
  with_tool(() => {
    expect instructions_for(".#.#.\n#.#.#\n.#.#.\n#.#.#\n") == """
      5 lengthwise threads and 4 rows, on 2 frames and 2 pedals.

      Threading: each lengthwise thread's frame, from the left. Frame 1 is nearest you.
        1 2 1 2 1

      Tie-up: the frames that each pedal lifts. Pedal 1 is on your left.
        pedal 1 (left foot): frame 1
        pedal 2 (right foot): frame 2

      Pedal sequence: row 1 is the bottom line of your grid, as cloth grows away from you.
        Start the shuttle from the left.
        row 1: left foot on 1, lifting frame 1
        row 2: right foot on 2, lifting frame 2
        row 3: left foot on 1, lifting frame 1
        row 4: right foot on 2, lifting frame 2
        Steps from one pedal to another that change feet: 3 of 3.

      Loose stretches: none.

      """
  })
}

test "a twill that reverses is wrapped at both edges" with scenarios {
  with_tool(() => {
    expect instructions_for("##..\n.##.\n..##\n#..#\n..##\n.##.\n##..\n#..#\n##..\n.##.\n..##\n")
      == """
        4 lengthwise threads and 11 rows, on 4 frames and 4 pedals.

        Threading: each lengthwise thread's frame, from the left. Frame 1 is nearest you.
          1 2 3 4

        Tie-up: the frames that each pedal lifts. Pedal 1 is on your left.
          pedal 1 (left foot): frames 1 2
          pedal 2 (left foot): frames 3 4
          pedal 3 (right foot): frames 2 3
          pedal 4 (right foot): frames 1 4

        Pedal sequence: row 1 is the bottom line of your grid, as cloth grows away from you.
          Start the shuttle from the left.
          row  1: left foot on 2, lifting frames 3 4
          row  2: right foot on 3, lifting frames 2 3
          row  3: left foot on 1, lifting frames 1 2
          row  4: right foot on 4, lifting frames 1 4
          row  5: left foot on 1, lifting frames 1 2; first wrap the left edge
          row  6: right foot on 3, lifting frames 2 3; first wrap the right edge
          row  7: left foot on 2, lifting frames 3 4; first wrap the left edge
          row  8: right foot on 4, lifting frames 1 4; first wrap the right edge
          row  9: left foot on 2, lifting frames 3 4
          row 10: right foot on 3, lifting frames 2 3
          row 11: left foot on 1, lifting frames 1 2
          Steps from one pedal to another that change feet: 10 of 10.
          Turns to wrap: 4 of 10. Pass the shuttle around the edge thread by hand.

        Loose stretches: none.

        """
  })
}

test "the shuttle turns around a row that lifts nothing" with scenarios {
  with_tool(() => {
    expect instructions_for("#..\n##.\n...\n.#.\n#..\n", "-p 2") == """
      3 lengthwise threads and 5 rows, on 3 frames and 2 pedals.

      Threading: each lengthwise thread's frame, from the left. Frame 1 is nearest you.
        1 2 3

      Tie-up: the frames that each pedal lifts. Pedal 1 is on your left.
        pedal 1 (left foot): frame 1
        pedal 2 (right foot): frame 2

      Pedal sequence: row 1 is the bottom line of your grid, as cloth grows away from you.
        Start the shuttle from the right.
        row 1: left foot on 1, lifting frame 1
        row 2: right foot on 2, lifting frame 2
        row 3: no pedal, lifting no frames; first wrap the right edge
        row 4: both feet on 1 and 2, lifting frames 1 2
        row 5: left foot on 1, lifting frame 1; first wrap the right edge
        Steps from one pedal to another that change feet: 1 of 1.
        Rows that take both feet: 1 of 5.
        Turns to wrap: 2 of 4. Pass the shuttle around the edge thread by hand.

      Loose stretches: 2, which may snag.
        lengthwise thread 3 is loose on the back over rows 1 to 5
        row 3 is loose on the front over threads 1 to 3

      """
  })
}

test "a single row has no turns" with scenarios {
  with_tool(() => {
    expect instructions_for("#.#.\n") == """
      4 lengthwise threads and 1 row, on 2 frames and 1 pedal.

      Threading: each lengthwise thread's frame, from the left. Frame 1 is nearest you.
        1 2 1 2

      Tie-up: the frames that each pedal lifts. Pedal 1 is on your left.
        pedal 1 (left foot): frame 1

      Pedal sequence: row 1 is the bottom line of your grid, as cloth grows away from you.
        Start the shuttle from the left.
        row 1: left foot on 1, lifting frame 1

      Loose stretches: none.

      """
  })
}

test "a single thread is at both edges" with scenarios {
  with_tool(() => {
    expect instructions_for(".\n#\n#\n#\n", "--max-float 2") == """
      1 lengthwise thread and 4 rows, on 1 frame and 1 pedal.

      Threading: each lengthwise thread's frame, from the left. Frame 1 is nearest you.
        1

      Tie-up: the frames that each pedal lifts. Pedal 1 is on your left.
        pedal 1 (left foot): frame 1

      Pedal sequence: row 1 is the bottom line of your grid, as cloth grows away from you.
        Start the shuttle from the left.
        row 1: left foot on 1, lifting frame 1
        row 2: left foot on 1, lifting frame 1; first wrap the right edge
        row 3: left foot on 1, lifting frame 1; first wrap the left edge
        row 4: no pedal, lifting no frames
        Turns to wrap: 2 of 3. Pass the shuttle around the edge thread by hand.

      Loose stretches: 1, which may snag.
        lengthwise thread 1 is loose on the front over rows 1 to 3

      """
  })
}

test "a loom with too few frames is told how many it needs" with scenarios {
  satin = "#....\n..#..\n....#\n.#...\n...#.\n"
  with_tool(() => {
    expect run_command("-", input: satin)
      == refusal(1, "this pattern needs 5 frames, but the loom has 4")
    expect run_command("- --frames 2", input: satin)
      == refusal(1, "this pattern needs 5 frames, but the loom has 2")
    expect run_command("- --frames 5", input: satin).exit_code == 0
  })
}

test "a number is checked where it comes in" with scenarios {
  with_tool(() => {
    for option in ["--frames 0", "--pedals -1", "--pace 0s", "--frames 99999999999999999999"] {
      expect run_command("twill {option}").exit_code == 2
    }

    expect run_command("twill --frames 4294967295") == run_command("twill")
  })
}

test "a loom with too few pedals is told how many it needs" with scenarios {
  with_tool(() => {
    expect run_command("twill --pedals 2")
      == refusal(1, "this pattern needs 4 pedals, but the loom has 2")
  })
}

test "a loom has two more pedals than frames, unless she says otherwise" with scenarios {
  every_lift = "#..\n.#.\n..#\n##.\n#.#\n.##\n###\n"
  with_tool(() => {
    for (options, pedals) in [("", 6), ("--frames 3", 5), ("--frames 5", 7), ("--pedals 4", 4)] {
      expect run_command("- {options}".trim(), input: every_lift).stderr
        .starts_with("3 lengthwise threads and 7 rows, on 3 frames and {pedals} pedals.\n")
    }
  })
}

test "each row takes as long as she asks, and the finished cloth rests for two more"
    with scenarios {
  with_tool(() => {
    expect run_command("twill").stdout.contains(" dur='18.000s' ")
    expect run_command("twill --pace 250ms").stdout.contains(" dur='1.500s' ")
  })
}

test "a search that gives up says only what it knows" {
  pattern = grid.parse(noise(12, 30))
  expect Plan(pattern, Loom { frames: 12, pedals: 14 }, effort: 0) fails NoTieUp {
    at_least: 1,
    enough: 30,
  }

  expect no_tie_up(NoTieUp { at_least: 1, enough: 30 }, 14).trouble == :undecided
  expect no_tie_up(NoTieUp { at_least: 15, enough: 30 }, 14).message
    == "this pattern needs from 15 to 30 pedals, but the loom has 14"
}

test "loose stretches are listed, by her own limit" with scenarios {
  with_tool(() => {
    expect run_command("-", input: "#.....#").stderr.ends_with(
      "Loose stretches: 1, which may snag.\n  row 1 is loose on the front over threads 2 to 6\n"
    )
    expect run_command("- --max-float 5", input: "#.....#").stderr.ends_with("none.\n")
    expect run_command("- --max-float 1", input: ".\n.\n#").stderr
      .ends_with("  lengthwise thread 1 is loose on the back over rows 2 to 3\n")
  })
}

test "the picture is printed or saved, and never mixed with the instructions" with scenarios {
  with_tool(() => {
    printed = run_command("twill")
    expect printed.stdout.starts_with("<svg ") and printed.stdout.ends_with("</svg>\n")
    expect run_command("twill -o out.svg") == CommandResult { stdout: printed.stderr }
    expect read_file("out.svg") == printed.stdout
  })
}

const not_a_picture = "--out would overwrite a file that isn't a picture"

test "a run that fails leaves her files alone" with scenarios {
  with_tool(() => {
    expect run_command("twill -o ./twill") == refusal(2, not_a_picture)
    expect read_file("twill") == twill
    expect run_command("twill --frames 3 -o out.svg").exit_code == 1
    expect read_file("out.svg") is none
    expect run_command("twill -o nowhere/out.svg").exit_code == 3
  })
}

test "a pattern that comes through a pipe isn't overwritten" with scenarios {
  with_tool(() => {
    expect run_command("- -o twill", input: twill).exit_code == 2
    expect read_file("twill") == twill
  })
}

test "--out never replaces a pattern, whichever one is woven" (sample: Sample) with scenarios {
  (over, under, line_end) = each(("#", ".", "\n"), ("X", "-", " \r\n"), ("1", "0", "\n\n"))
  hers = sample.grid().rows
    .map(cells => cells.map(is_over => if is_over { over } else { under }).join(""))
    .join(line_end)
  with_tool(() => {
    write_file("hers", hers)
    for (source, input) in [("hers", ""), ("twill", ""), ("-", hers[..]), ("-", twill)] {
      expect run_command("{source} --frames 6 --pedals 64 -o hers", input: input).exit_code == 2
      expect read_file("hers") == hers
    }
  })
}

test "--out leaves a pattern with a title alone, though it can't be woven" with scenarios {
  with_tool(() => {
    write_file("mine.txt", "{twill}my twill\n")
    expect run_command("twill -o mine.txt") == refusal(2, not_a_picture)

    woven = run_command("mine.txt -o p.svg")
    expect woven.exit_code == 2 and woven.stdout == "" and woven.stderr.contains("line 5")
  })
}

test "--out replaces a file just if it's empty or a picture" (rest: List<u8>) with scenarios {
  hers = concat([each("", "<", "<sv", "<svg", "<SVG", " <svg", "<?xml?><svg", twill), rest])
  with_tool(() => {
    write_file("hers", hers)
    result = run_command("twill -o hers")
    if hers.is_empty() or hers.starts_with("<svg") {
      expect result.exit_code == 0 and read_file("hers") == run_command("twill").stdout
    } else {
      expect result == refusal(2, not_a_picture) and read_file_bytes("hers") == hers
    }
  })
}

fn set_mode(path: Path, mode: Int) {
  main_host().edit_disk(disk => {
    with Fs, Disk, FileInfo, FileControl = edit disk {
      file_details.chmod(path, mode) catch e { panic("{e}") }
    }
  })
}

test "--out leaves a file that can't be read, whatever it holds" with scenarios {
  hers = each("", "<svg/>", twill)
  with_tool(() => {
    write_file("hers", hers)
    set_mode("hers", 0o200)
    expect run_command("twill -o hers") == refusal(2, not_a_picture)
    set_mode("hers", 0o600)
    expect read_file("hers") == hers
  })
}

test "--out does replace an earlier picture, or an empty file" with scenarios {
  with_tool(() => {
    write_file("out.svg", each("", run_command("-", input: "#").stdout))
    expect run_command("twill -o out.svg").exit_code == 0
    expect read_file("out.svg") == run_command("twill").stdout
  })
}

test "a cloth smaller than the grid, or too large, is refused by its option's name" with scenarios {
  (option, size) = each(
    ("--threads", "3"),
    ("--threads", "0"),
    ("--threads", "-1"),
    ("--threads", "4001"),
    ("--rows", "3"),
    ("--rows", "10001"),
    ("--rows", "99999999999999999999"),
  )
  with_tool(() => {
    result = run_command("twill -o out.svg {option} {size}")
    expect result.exit_code == 2 and result.stdout == "" and result.stderr.contains(option)
    expect read_file("out.svg") is none
  })
}

test "asking for the grid's own size changes nothing" with scenarios {
  with_tool(() => {
    expect run_command("- --threads 3 --rows 5", input: noise(3, 5))
      == run_command("-", input: noise(3, 5))
  })
}

test "the limits on her options don't refuse a grid that's larger already" with scenarios {
  with_tool(() => {
    expect instructions_for("#.".repeat(2001), "--rows 2")
      .starts_with("4,002 lengthwise threads and 2 rows,")
  })
}

test "a loose stretch runs across the join between two repeats" with scenarios {
  with_tool(() => {
    expect instructions_for("###.##").ends_with("Loose stretches: none.\n")
    expect instructions_for("###.##", "--threads 9")
      .ends_with("1, which may snag.\n  row 1 is loose on the back over threads 5 to 9\n")
  })
}

test "a wider cloth lists the grid's threads once, and takes its side from its own edges"
    with scenarios {
  pattern = "#..#\n..##\n.##.\n##..\n"
  with_tool(() => {
    expect instructions_for(pattern, "--threads 13") == """
      13 lengthwise threads and 4 rows, on 4 frames and 4 pedals.

      Threading: each lengthwise thread's frame, from the left. Frame 1 is nearest you.
        1 2 3 4
        Repeat these until you have 13 threads. Whole repeats: 3. Extra threads: 1.
        Threads on each frame: 4 3 3 3

      Tie-up: the frames that each pedal lifts. Pedal 1 is on your left.
        pedal 1 (left foot): frames 3 4
        pedal 2 (left foot): frames 1 2
        pedal 3 (right foot): frames 2 3
        pedal 4 (right foot): frames 1 4

      Pedal sequence: row 1 is the bottom line of your grid, as cloth grows away from you.
        Start the shuttle from the left.
        row 1: left foot on 2, lifting frames 1 2
        row 2: right foot on 3, lifting frames 2 3
        row 3: left foot on 1, lifting frames 3 4; first wrap the left edge
        row 4: right foot on 4, lifting frames 1 4
        Steps from one pedal to another that change feet: 3 of 3.
        Turns to wrap: 1 of 3. Pass the shuttle around the edge thread by hand.

      Loose stretches: none.

      """
  })
}

test "a round is twice the grid's rows if their number is odd" with scenarios {
  pattern = "..#\n.#.\n#..\n"
  with_tool(() => {
    expect instructions_for(pattern, "--threads 7 --rows 20") == """
      7 lengthwise threads and 20 rows, on 3 frames and 3 pedals.

      Threading: each lengthwise thread's frame, from the left. Frame 1 is nearest you.
        1 2 3
        Repeat these until you have 7 threads. Whole repeats: 2. Extra threads: 1.
        Threads on each frame: 3 2 2

      Tie-up: the frames that each pedal lifts. Pedal 1 is on your left.
        pedal 1 (left foot): frame 1
        pedal 2 (right foot): frame 2
        pedal 3 (right foot): frame 3

      Pedal sequence: row 1 is the bottom line of your grid, as cloth grows away from you.
        Start the shuttle from the left.
        row 1: left foot on 1, lifting frame 1
        row 2: right foot on 2, lifting frame 2
        row 3: right foot on 3, lifting frame 3; first wrap the left edge
        row 4: left foot on 1, lifting frame 1
        row 5: right foot on 2, lifting frame 2
        row 6: right foot on 3, lifting frame 3; first wrap the right edge
        Repeat these until you have 20 rows. Whole repeats: 3. Extra rows: 2.
        Steps from one pedal to another that change feet: 13 of 19.
        Turns to wrap: 6 of 19. Pass the shuttle around the edge thread by hand.

      Loose stretches: none.

      """
  })
}

test "the turn between rounds is wrapped, except the first time" with scenarios {
  pattern = "##..\n..##\n..##\n##..\n"
  with_tool(() => {
    expect instructions_for(pattern, "--rows 12") == """
      4 lengthwise threads and 12 rows, on 2 frames and 2 pedals.

      Threading: each lengthwise thread's frame, from the left. Frame 1 is nearest you.
        1 1 2 2
        Threads on each frame: 2 2

      Tie-up: the frames that each pedal lifts. Pedal 1 is on your left.
        pedal 1 (left foot): frame 1
        pedal 2 (right foot): frame 2

      Pedal sequence: row 1 is the bottom line of your grid, as cloth grows away from you.
        Start the shuttle from the left.
        row 1: left foot on 1, lifting frame 1; first wrap the left edge, except the first time
        row 2: right foot on 2, lifting frame 2
        row 3: right foot on 2, lifting frame 2; first wrap the left edge
        row 4: left foot on 1, lifting frame 1
        Repeat these until you have 12 rows. Whole repeats: 3. Extra rows: 0.
        Steps from one pedal to another that change feet: 6 of 6.
        Turns to wrap: 5 of 11. Pass the shuttle around the edge thread by hand.

      Loose stretches: none.

      """
  })
}

test "a waffle towel is told from one repeat" with scenarios {
  pattern = ".#.....#\n#.#...#.\n##.#.#.#\n###.#.##\n##.#.#.#\n#.#...#.\n.#.....#\n#.......\n"
  with_tool(() => {
    expect instructions_for(pattern, "-f 5 --threads 433 --rows 721") == """
      433 lengthwise threads and 721 rows, on 5 frames and 5 pedals.

      Threading: each lengthwise thread's frame, from the left. Frame 1 is nearest you.
        1 2 3 4 5   4 3 2
        Repeat these until you have 433 threads. Whole repeats: 54. Extra threads: 1.
        Threads on each frame: 55 108 108 108 54

      Tie-up: the frames that each pedal lifts. Pedal 1 is on your left.
        pedal 1 (left foot): frames 1 2 3 5
        pedal 2 (left foot): frames 1 3
        pedal 3 (left foot): frame 1
        pedal 4 (right foot): frame 2
        pedal 5 (right foot): frames 1 2 4

      Pedal sequence: row 1 is the bottom line of your grid, as cloth grows away from you.
        Start the shuttle from the left.
        row 1: left foot on 3, lifting frame 1
        row 2: right foot on 4, lifting frame 2
        row 3: left foot on 2, lifting frames 1 3
        row 4: right foot on 5, lifting frames 1 2 4; first wrap the right edge
        row 5: left foot on 1, lifting frames 1 2 3 5; first wrap the left edge
        row 6: right foot on 5, lifting frames 1 2 4; first wrap the right edge
        row 7: left foot on 2, lifting frames 1 3; first wrap the left edge
        row 8: right foot on 4, lifting frame 2
        Repeat these until you have 721 rows. Whole repeats: 90. Extra rows: 1.
        Steps from one pedal to another that change feet: 720 of 720.
        Turns to wrap: 360 of 720. Pass the shuttle around the edge thread by hand.

      Loose stretches: 38772, which may snag.
        lengthwise thread 1 is loose on the front over rows 3 to 7, and 4949 more like it
        lengthwise thread 4 is loose on the back over rows 7 to 11, and 4805 more like it
        lengthwise thread 5 is loose on the back over rows 6 to 12, and 4805 more like it
        lengthwise thread 6 is loose on the back over rows 7 to 11, and 4805 more like it
        row 1 is loose on the front over threads 2 to 8, and 4913 more like it
        row 2 is loose on the front over threads 3 to 7, and 4859 more like it
        row 5 is loose on the back over threads 7 to 11, and 4769 more like it
        row 8 is loose on the front over threads 3 to 7, and 4859 more like it

      """
  })
}

test "loose stretches are alike by the grid's rows, and not by the round's" with scenarios {
  pattern = "#.#.##\n.#.#..\n##.#.#\n"
  with_tool(() => {
    expect instructions_for(pattern, "--max-float 2 -f 5 --threads 12 --rows 5") == """
      12 lengthwise threads and 5 rows, on 3 frames and 3 pedals.

      Threading: each lengthwise thread's frame, from the left. Frame 1 is nearest you.
        1 2 3 2 3   1
        Repeat these until you have 12 threads. Whole repeats: 2. Extra threads: 0.
        Threads on each frame: 4 4 4

      Tie-up: the frames that each pedal lifts. Pedal 1 is on your left.
        pedal 1 (left foot): frames 1 2
        pedal 2 (right foot): frame 2
        pedal 3 (right foot): frames 1 3

      Pedal sequence: row 1 is the bottom line of your grid, as cloth grows away from you.
        Start the shuttle from the left.
        row 1: left foot on 1, lifting frames 1 2
        row 2: right foot on 2, lifting frame 2
        row 3: right foot on 3, lifting frames 1 3
        row 4: left foot on 1, lifting frames 1 2; first wrap the right edge
        row 5: right foot on 2, lifting frame 2
        Steps from one pedal to another that change feet: 3 of 4.
        Turns to wrap: 1 of 4. Pass the shuttle around the edge thread by hand.

      Loose stretches: 5, which may snag.
        row 1 is loose on the back over threads 6 to 8, and 1 more like it
        row 2 is loose on the front over threads 5 to 7, and 1 more like it
        row 3 is loose on the back over threads 5 to 7

      """
  })
}

test "threads that are loose from end to end are alike too" with scenarios {
  pattern = "#..\n##.\n...\n.#.\n##.\n##.\n"
  with_tool(() => {
    expect instructions_for(pattern, "-p 2 --threads 6 --rows 13") == """
      6 lengthwise threads and 13 rows, on 3 frames and 2 pedals.

      Threading: each lengthwise thread's frame, from the left. Frame 1 is nearest you.
        1 2 3
        Repeat these until you have 6 threads. Whole repeats: 2. Extra threads: 0.
        Threads on each frame: 2 2 2

      Tie-up: the frames that each pedal lifts. Pedal 1 is on your left.
        pedal 1 (left foot): frame 2
        pedal 2 (right foot): frame 1

      Pedal sequence: row 1 is the bottom line of your grid, as cloth grows away from you.
        Start the shuttle from the left.
        row 1: both feet on 1 and 2, lifting frames 1 2; first wrap the left edge, except the first time
        row 2: both feet on 1 and 2, lifting frames 1 2; first wrap the right edge
        row 3: left foot on 1, lifting frame 2
        row 4: no pedal, lifting no frames; first wrap the right edge
        row 5: both feet on 1 and 2, lifting frames 1 2
        row 6: right foot on 2, lifting frame 1; first wrap the right edge
        Repeat these until you have 13 rows. Whole repeats: 2. Extra rows: 1.
        Rows that take both feet: 7 of 13.
        Turns to wrap: 8 of 12. Pass the shuttle around the edge thread by hand.

      Loose stretches: 4, which may snag.
        lengthwise thread 3 is loose on the back over rows 1 to 13, and 1 more like it
        row 4 is loose on the front over threads 1 to 6, and 1 more like it

      """
  })
}

test "a card for eight rows of a twill" with scenarios {
  pattern = "#..##..#\n..##..##\n.##..##.\n##..##..\n#..##..#\n..##..##\n.##..##.\n##..##..\n"
  with_tool(() => {
    expect instructions_for(pattern, "--card") == """
      8 lengthwise threads and 8 rows, on 4 frames and 4 pedals.

      Threading: each lengthwise thread's frame, from the left. Frame 1 is nearest you.
        1 2 3 4 1   2 3 4

      Tie-up: the frames that each pedal lifts. Pedal 1 is on your left.
        pedal 1 (left foot): frames 3 4
        pedal 2 (left foot): frames 1 2
        pedal 3 (right foot): frames 2 3
        pedal 4 (right foot): frames 1 4

      Pedal sequence: row 1 is the bottom line of your grid, as cloth grows away from you.
        Start the shuttle from the right.
        2 3 1 4 2   3 1 4
        Steps from one pedal to another that change feet: 7 of 7.

      Loose stretches: none.

      """
  })
}

test "a card holds one round, and is repeated as the rows' lines are" with scenarios {
  pattern = "#..#\n..##\n.##.\n##..\n"
  with_tool(() => {
    expect instructions_for(pattern, "--card --threads 120 --rows 902") == """
      120 lengthwise threads and 902 rows, on 4 frames and 4 pedals.

      Threading: each lengthwise thread's frame, from the left. Frame 1 is nearest you.
        1 2 3 4
        Repeat these until you have 120 threads. Whole repeats: 30. Extra threads: 0.
        Threads on each frame: 30 30 30 30

      Tie-up: the frames that each pedal lifts. Pedal 1 is on your left.
        pedal 1 (left foot): frames 3 4
        pedal 2 (left foot): frames 1 2
        pedal 3 (right foot): frames 2 3
        pedal 4 (right foot): frames 1 4

      Pedal sequence: row 1 is the bottom line of your grid, as cloth grows away from you.
        Start the shuttle from the right.
        2 3 1 4
        Repeat these until you have 902 rows. Whole repeats: 225. Extra rows: 2.
        Steps from one pedal to another that change feet: 901 of 901.

      Loose stretches: none.

      """
  })
}

test "a card joins the pedals of a row that takes both feet" with scenarios {
  pattern = "#...\n..##\n..#.\n#..#\n.##.\n#...\n..##\n"
  with_tool(() => {
    expect instructions_for(pattern, "--card -p 4") == """
      4 lengthwise threads and 7 rows, on 4 frames and 4 pedals.

      Threading: each lengthwise thread's frame, from the left. Frame 1 is nearest you.
        1 2 3 4

      Tie-up: the frames that each pedal lifts. Pedal 1 is on your left.
        pedal 1 (left foot): frame 1
        pedal 2 (left foot): frame 3
        pedal 3 (right foot): frame 4
        pedal 4 (right foot): frames 2 3

      Pedal sequence: row 1 is the bottom line of your grid, as cloth grows away from you.
        Start the shuttle from the left.
        2+3 1 4 1+3 2   2+3 1
        Steps from one pedal to another that change feet: 1 of 1.
        Rows that take both feet: 3 of 7.

      Loose stretches: none.

      """
  })
}

test "a card has a dash for a row that takes no pedal" with scenarios {
  pattern = "#.#.\n....\n####\n.#.#\n#.#.\n"
  with_tool(() => {
    expect instructions_for(pattern, "--card") == """
      4 lengthwise threads and 5 rows, on 2 frames and 3 pedals.

      Threading: each lengthwise thread's frame, from the left. Frame 1 is nearest you.
        1 2 1 2

      Tie-up: the frames that each pedal lifts. Pedal 1 is on your left.
        pedal 1 (left foot): frames 1 2
        pedal 2 (left foot): frame 1
        pedal 3 (right foot): frame 2

      Pedal sequence: row 1 is the bottom line of your grid, as cloth grows away from you.
        Start the shuttle from the left.
        2 3 1 - 2
        Steps from one pedal to another that change feet: 2 of 2.

      Loose stretches: 2, which may snag.
        row 3 is loose on the back over threads 1 to 4
        row 4 is loose on the front over threads 1 to 4

      """
  })
}

test "a card has twenty rows to a line" with scenarios {
  pattern = "..##\n.##.\n##..\n#..#\n".repeat(5) + "..##\n.##.\n##..\n"
  with_tool(() => {
    expect instructions_for(pattern, "--card") == """
      4 lengthwise threads and 23 rows, on 4 frames and 4 pedals.

      Threading: each lengthwise thread's frame, from the left. Frame 1 is nearest you.
        1 2 3 4

      Tie-up: the frames that each pedal lifts. Pedal 1 is on your left.
        pedal 1 (left foot): frames 3 4
        pedal 2 (left foot): frames 1 2
        pedal 3 (right foot): frames 2 3
        pedal 4 (right foot): frames 1 4

      Pedal sequence: row 1 is the bottom line of your grid, as cloth grows away from you.
        Start the shuttle from the right.
        2 3 1 4 2   3 1 4 2 3   1 4 2 3 1   4 2 3 1 4
        2 3 1
        Steps from one pedal to another that change feet: 22 of 22.

      Loose stretches: none.

      """
  })
}

test "a card stops at the cloth's last row, even within a round" with scenarios {
  pattern = "#.#\n.##\n#..\n"
  with_tool(() => {
    expect instructions_for(pattern, "--card --rows 4") == """
      3 lengthwise threads and 4 rows, on 3 frames and 3 pedals.

      Threading: each lengthwise thread's frame, from the left. Frame 1 is nearest you.
        1 2 3
        Threads on each frame: 1 1 1

      Tie-up: the frames that each pedal lifts. Pedal 1 is on your left.
        pedal 1 (left foot): frame 1
        pedal 2 (right foot): frames 2 3
        pedal 3 (right foot): frames 1 3

      Pedal sequence: row 1 is the bottom line of your grid, as cloth grows away from you.
        Start the shuttle from the left.
        1 2 3 1
        Steps from one pedal to another that change feet: 2 of 3.

      Loose stretches: none.

      """
  })
}

test "a card's numbers aren't padded" with scenarios {
  pattern = """
    #.#..##..#.#
    .#..##..#.##
    #..##..#.##.
    ..##..#.##.#
    .##..#.##.#.
    ##..#.##.#..
    #..#.##.#..#
    ..#.##.#..##
    .#.##.#..##.
    #.##.#..##..
    .##.#..##..#
    ##.#..##..#.
    """
  with_tool(() => {
    expect instructions_for(pattern, "--card -f 12") == """
      12 lengthwise threads and 12 rows, on 12 frames and 12 pedals.

      Threading: each lengthwise thread's frame, from the left. Frame 1 is nearest you.
        1 2 3 4 5   6 7 8 9 10   11 12

      Tie-up: the frames that each pedal lifts. Pedal 1 is on your left.
        pedal 1 (left foot): frames 2 5 6 9 11 12
        pedal 2 (left foot): frames 3 4 7 9 10 12
        pedal 3 (left foot): frames 1 2 5 7 8 10
        pedal 4 (left foot): frames 3 5 6 8 11 12
        pedal 5 (left foot): frames 1 3 4 6 9 10
        pedal 6 (left foot): frames 1 2 4 7 8 11
        pedal 7 (right foot): frames 2 3 5 8 9 12
        pedal 8 (right foot): frames 2 4 5 7 10 11
        pedal 9 (right foot): frames 1 4 6 7 9 12
        pedal 10 (right foot): frames 2 3 6 8 9 11
        pedal 11 (right foot): frames 1 4 5 8 10 11
        pedal 12 (right foot): frames 1 3 6 7 10 12

      Pedal sequence: row 1 is the bottom line of your grid, as cloth grows away from you.
        Start the shuttle from the right.
        6 7 5 8 4   9 3 10 2 11   1 12
        Steps from one pedal to another that change feet: 11 of 11.

      Loose stretches: none.

      """
  })
}

test "a card is followed by the turns to wrap, which are repeated with it" with scenarios {
  pattern = "#..\n##.\n...\n.#.\n##.\n##.\n"
  with_tool(() => {
    page = instructions_for(pattern, "--card -p 2 --threads 6 --rows 13")
    expect page.split_text("\n\n").get(3) == """
      Pedal sequence: row 1 is the bottom line of your grid, as cloth grows away from you.
        Start the shuttle from the left.
        1+2 1+2 1 - 1+2   2
        Wrap the left edge before row 1 of the card, except the first time.
        Wrap the right edge before rows 2 4 6 of the card.
        Repeat these until you have 13 rows. Whole repeats: 2. Extra rows: 1.
        Rows that take both feet: 7 of 13.
        Turns to wrap: 8 of 12. Pass the shuttle around the edge thread by hand.
      """
  })
}

test "--card changes neither the picture nor a refusal" with scenarios {
  waffle = ".#.....#\n#.#...#.\n##.#.#.#\n###.#.##\n##.#.#.#\n#.#...#.\n.#.....#\n#.......\n"
  with_tool(() => {
    printed = run_command("--card - -f 5", input: waffle)
    expect printed.exit_code == 0 and printed.stdout == run_command("- -f 5", input: waffle).stdout
    expect printed.stderr == instructions_for(waffle, "--card -f 5")

    expect run_command("- -o refused.svg --card", input: waffle)
      == refusal(1, "this pattern needs 5 frames, but the loom has 4")
    expect read_file("refused.svg") is none
    for arguments in ["satin", "twill -p 2", "twill --rows 3", "twill -o twill", "twill -o no/o"] {
      expect run_command("{arguments} --card") == run_command(arguments)
    }
  })
}

test "--card takes no value" with scenarios {
  with_tool(() => {
    expect run_command(each("twill --card=yes", "twill --card 20")).exit_code == 2
  })
}

test "pedals that are pressed together are kept apart, at the cost of changes of feet"
    with scenarios {
  pattern = ".##.\n..#.\n#...\n..##\n##.#\n#.##\n..#.\n.##.\n####\n#..#\n"
  with_tool(() => {
    expect instructions_for(pattern) == """
      4 lengthwise threads and 10 rows, on 4 frames and 6 pedals.

      Threading: each lengthwise thread's frame, from the left. Frame 1 is nearest you.
        1 2 3 4

      Tie-up: the frames that each pedal lifts. Pedal 1 is on your left.
        pedal 1 (left foot): frame 1
        pedal 2 (left foot): frames 1 2 4
        pedal 3 (left foot): frames 1 4
        pedal 4 (right foot): frames 2 3
        pedal 5 (right foot): frame 3
        pedal 6 (right foot): frames 3 4

      Pedal sequence: row 1 is the bottom line of your grid, as cloth grows away from you.
        Start the shuttle from the left.
        row  1: left foot on 3, lifting frames 1 4
        row  2: both feet on 3 and 4, lifting frames 1 2 3 4; first wrap the right edge
        row  3: right foot on 4, lifting frames 2 3
        row  4: right foot on 5, lifting frame 3; first wrap the right edge
        row  5: both feet on 3 and 5, lifting frames 1 3 4
        row  6: left foot on 2, lifting frames 1 2 4; first wrap the right edge
        row  7: right foot on 6, lifting frames 3 4
        row  8: left foot on 1, lifting frame 1
        row  9: right foot on 5, lifting frame 3
        row 10: right foot on 4, lifting frames 2 3; first wrap the right edge
        Steps from one pedal to another that change feet: 3 of 5.
        Rows that take both feet: 2 of 10.
        Turns to wrap: 4 of 9. Pass the shuttle around the edge thread by hand.

      Loose stretches: 1, which may snag.
        row 2 is loose on the back over threads 1 to 4

      """
  })
}

test "she's told how many of the cloth's rows have a foot reach across" with scenarios {
  pattern = "##.\n.##\n##.\n#.#\n..#\n.##\n.#.\n#..\n"
  with_tool(() => {
    expect instructions_for(pattern, "-p 3 --rows 20 --card") == """
      3 lengthwise threads and 20 rows, on 3 frames and 3 pedals.

      Threading: each lengthwise thread's frame, from the left. Frame 1 is nearest you.
        1 2 3
        Threads on each frame: 1 1 1

      Tie-up: the frames that each pedal lifts. Pedal 1 is on your left.
        pedal 1 (left foot): frame 3
        pedal 2 (left foot): frame 1
        pedal 3 (right foot): frame 2

      Pedal sequence: row 1 is the bottom line of your grid, as cloth grows away from you.
        Start the shuttle from the right.
        2 3 1+3 1 1+2   2+3 1+3 2+3
        Wrap the right edge before row 1 of the card, except the first time.
        Wrap the left edge before rows 4 6 of the card.
        Wrap the right edge before row 5 of the card.
        Repeat these until you have 20 rows. Whole repeats: 2. Extra rows: 4.
        Steps from one pedal to another that change feet: 3 of 3.
        Rows that take both feet: 11 of 20.
        Rows where one foot reaches across: 2 of 20. Put your left foot on the lower number.
        Turns to wrap: 9 of 19. Pass the shuttle around the edge thread by hand.

      Loose stretches: none.

      """
  })
}
