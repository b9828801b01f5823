// Runs the real main on a simulated machine, to try how it reads her pattern and options, and what
// it refuses. The tests in runs/ use the same helpers for `--out` and for whole pages.
import server/scenarios { CommandResult, read_file, run_command }
import ./samples { noise, twill, waffle }

pub fn with_tool(scene: fn()) {
  scenarios.run(main, autostart: false, files: [("twill", twill)], scene)
}

pub fn refusal(exit_code: u8, message: Str) -> CommandResult {
  CommandResult { exit_code, stderr: "loom: {message}\n" }
}

pub fn instructions_for(pattern: Str, options: Str = "") -> Text {
  result = run_command("- -o out.svg {options}".trim(), input: pattern)
  expect result.exit_code == 0 and result.stderr == ""
  result.stdout
}

// Reading the pattern.

test "a pattern comes from a file or from standard input" with scenarios {
  with_tool(() => {
    expect run_command("twill").exit_code == 0
    expect run_command("-", input: twill) == run_command("twill")
  })
}

test "cells have other spellings, and blank lines and spaces at a line's end are ignored"
    with scenarios {
  with_tool(() => {
    expect instructions_for("X0x  \r\n\r\n-1.\r\n") == """
      3 lengthwise threads and 2 rows, on 2 frames and 2 pedals.

      Threading: each lengthwise thread's frame, from the left. Frame 1 is nearest you.
        1 2 1

      Tie-up: the frames that each pedal lifts. Pedal 1 is on your left.
        pedal 1 (left foot): frame 2
        pedal 2 (right foot): frame 1

      Pedal sequence: row 1 is the bottom line of your grid, as cloth grows away from you.
        Start the shuttle from the left.
        row 1: left foot on 1, lifting frame 2
        row 2: right foot on 2, lifting frame 1
        Steps from one pedal to another that change feet: 1 of 1.

      Loose stretches: none.

      """
  })
}

test "any other space is refused" with scenarios {
  with_tool(() => {
    result = run_command("- -o out.svg", input: "#.#\n. #\n")
    expect result.exit_code == 2 and result.stdout == ""
    expect result.stderr.starts_with("loom: line 2, column 2: ")
  })
}

test "a pattern that can't be read is refused" with scenarios {
  with_tool(() => {
    expect run_command("satin") == refusal(2, "\"satin\": no such file or folder")
    expect run_command("-", input: "") == refusal(2, "the pattern has no rows")
    expect run_command("-", input: "#.\n#")
      == refusal(2, "line 2 has 1 cell, but the lines above it have 2")
    expect run_command("-", input: "#.\n\n#o") == refusal(
      2,
      "line 3, column 2: write # (or X or 1) where the lengthwise thread is on top, "
        + "and . (or - or 0) where it's underneath",
    )

    titled = run_command("- -o out.svg", input: "{twill}my twill\n")
    expect titled.exit_code == 2 and titled.stdout == "" and titled.stderr.contains("line 5")
  })
}

// The options.

test "a number is checked where it comes in" with scenarios {
  with_tool(() => {
    for option in ["--frames 0", "--pedals -1", "--pace 0s", "--frames 99999999999999999999"] {
      expect run_command("twill {option}").exit_code == 2
    }

    expect run_command("twill --frames 4294967295") == run_command("twill")
  })
}

test "a loom has two more pedals than frames, unless she says otherwise" with scenarios {
  every_lift = "#..\n.#.\n..#\n##.\n#.#\n.##\n###\n"
  with_tool(() => {
    for (options, pedals) in [("", 6), ("--frames 3", 5), ("--frames 5", 7), ("--pedals 4", 4)] {
      expect run_command("- {options}".trim(), input: every_lift).stderr
        .starts_with("3 lengthwise threads and 7 rows, on 3 frames and {pedals} pedals.\n")
    }
  })
}

test "each row takes as long as she asks, and the finished cloth rests for two more"
    with scenarios {
  with_tool(() => {
    expect run_command("twill").stdout.contains(" dur='18.000s' ")
    expect run_command("twill --pace 250ms").stdout.contains(" dur='1.500s' ")
  })
}

test "loose stretches are listed, by her own limit" with scenarios {
  with_tool(() => {
    expect run_command("-", input: "#.....#").stderr.ends_with(
      "Loose stretches: 1, which may snag.\n  row 1 is loose on the front over threads 2 to 6\n"
    )
    expect run_command("- --max-float 5", input: "#.....#").stderr.ends_with("none.\n")
    expect run_command("- --max-float 1", input: ".\n.\n#").stderr
      .ends_with("  lengthwise thread 1 is loose on the back over rows 2 to 3\n")
  })
}

test "a cloth smaller than the grid, or too large, is refused by its option's name" with scenarios {
  (option, size) = each(
    ("--threads", "3"),
    ("--threads", "0"),
    ("--threads", "-1"),
    ("--threads", "4001"),
    ("--rows", "3"),
    ("--rows", "10001"),
    ("--rows", "99999999999999999999"),
  )
  with_tool(() => {
    result = run_command("twill -o out.svg {option} {size}")
    expect result.exit_code == 2 and result.stdout == "" and result.stderr.contains(option)
    expect read_file("out.svg") is none
  })
}

test "asking for the grid's own size changes nothing" with scenarios {
  with_tool(() => {
    expect run_command("- --threads 3 --rows 5", input: noise(3, 5))
      == run_command("-", input: noise(3, 5))
  })
}

test "the limits on her options don't refuse a grid that's larger already" with scenarios {
  with_tool(() => {
    expect instructions_for("#.".repeat(2001), "--rows 2")
      .starts_with("4,002 lengthwise threads and 2 rows,")
  })
}

test "--card takes no value" with scenarios {
  with_tool(() => {
    expect run_command(each("twill --card=yes", "twill --card 20")).exit_code == 2
  })
}

test "--card changes neither the picture nor a refusal" with scenarios {
  with_tool(() => {
    printed = run_command("--card - -f 5", input: waffle)
    expect printed.exit_code == 0 and printed.stdout == run_command("- -f 5", input: waffle).stdout
    expect printed.stderr == instructions_for(waffle, "--card -f 5")

    expect run_command("- -o refused.svg --card", input: waffle)
      == refusal(1, "this pattern needs 5 frames, but the loom has 4")
    expect read_file("refused.svg") is none
    for arguments in ["satin", "twill -p 2", "twill --rows 3", "twill -o twill", "twill -o no/o"] {
      expect run_command("{arguments} --card") == run_command(arguments)
    }
  })
}

// Refusals of her loom.

test "a loom with too few frames is told how many it needs" with scenarios {
  satin = "#....\n..#..\n....#\n.#...\n...#.\n"
  with_tool(() => {
    expect run_command("-", input: satin)
      == refusal(1, "this pattern needs 5 frames, but the loom has 4")
    expect run_command("- --frames 2", input: satin)
      == refusal(1, "this pattern needs 5 frames, but the loom has 2")
    expect run_command("- --frames 5", input: satin).exit_code == 0
  })
}

test "a loom with too few pedals is told how many it needs" with scenarios {
  with_tool(() => {
    for pedals in [2, 3] {
      expect run_command("twill --pedals {pedals}")
        == refusal(1, "this pattern needs 4 pedals, but the loom has {pedals}")
    }
  })
}

test "a search that gives up says only what it knows" {
  pattern = grid.parse(noise(12, 30))
  expect Plan(pattern, Loom { frames: 12, pedals: 14 }, effort: 0) fails NoTieUp {
    at_least: 1,
    enough: 30,
  }

  expect no_tie_up(NoTieUp { at_least: 1, enough: 30 }, 14).trouble == :undecided
  expect no_tie_up(NoTieUp { at_least: 15, enough: 30 }, 14).message
    == "this pattern needs from 15 to 30 pedals, but the loom has 14"
}
