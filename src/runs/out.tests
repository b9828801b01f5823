// Where the picture goes, and which of her files `--out` may replace. test/out.sh has links, pipes
// and streams.
import file_details
import sim
import server/scenarios {
  CommandResult, main_host, read_file, read_file_bytes, remove_file, run_command, write_file,
}
import ../main { refusal, with_tool }
import ../samples { Sample, twill }

const not_a_picture = "--out would overwrite a file that isn't a picture"

test "the picture is printed or saved, and never mixed with the instructions" with scenarios {
  with_tool(() => {
    printed = run_command("twill")
    expect printed.stdout.starts_with("<svg ") and printed.stdout.ends_with("</svg>\n")
    expect run_command("twill -o out.svg") == CommandResult { stdout: printed.stderr }
    expect read_file("out.svg") == printed.stdout
  })
}

test "a pattern that's refused writes no picture" with scenarios {
  with_tool(() => {
    expect run_command("twill --frames 3 -o out.svg").exit_code == 1
    expect read_file("out.svg") is none
  })
}

test "a picture that can't be saved is reported" with scenarios {
  with_tool(() => {
    expect run_command("twill -o nowhere/out.svg").exit_code == 3
  })
}

test "a folder isn't replaced" with scenarios {
  with_tool(() => {
    write_file("pictures/old.svg", "<svg/>\n")
    result = run_command("twill -o pictures")
    expect result.exit_code == 3 and result.stdout == "" and result.stderr.contains("folder")
    expect read_file("pictures/old.svg") == "<svg/>\n"
  })
}

test "--out replaces a file just if it's empty or a picture" (rest: List<u8>) with scenarios {
  with_tool(() => {
    earlier = run_command("-", input: "#").stdout
    titled = "{twill}my twill\n"
    start = each("", "<", "<sv", "<svg", "<SVG", " <svg", "<?xml?><svg", earlier, twill, titled)
    hers = concat([start, rest[..each(0, rest.size)]])
    write_file("hers", hers)
    result = run_command("twill -o hers")
    if hers.is_empty() or hers.starts_with("<svg") {
      expect result.exit_code == 0 and read_file("hers") == run_command("twill").stdout
    } else {
      expect result == refusal(2, not_a_picture) and read_file_bytes("hers") == hers
    }
  })
}

test "it makes no difference where the pattern comes from" (sample: Sample) with scenarios {
  (over, under, line_end) = each(("#", ".", "\n"), ("X", "-", " \r\n"), ("1", "0", "\n\n"))
  hers = sample.grid().rows
    .map(cells => cells.map(is_over => if is_over { over } else { under }).join(""))
    .join(line_end)
  with_tool(() => {
    write_file("hers", hers)
    for (source, input) in [("hers", ""), ("twill", ""), ("-", hers[..]), ("-", twill)] {
      for out in ["hers", "./hers"] {
        expect run_command("{source} --frames 6 --pedals 64 -o {out}", input: input)
          == refusal(2, not_a_picture)
        expect read_file("hers") == hers
      }
    }
  })
}

fn set_mode(path: Path, mode: Int) {
  main_host().edit_disk(disk => {
    with Fs, Disk, FileInfo, FileControl = edit disk {
      file_details.chmod(path, mode) catch e { panic("{e}") }
    }
  })
}

test "--out leaves a file that can't be read, whatever it holds" with scenarios {
  hers = each("", "<svg/>", twill)
  with_tool(() => {
    write_file("hers", hers)
    set_mode("hers", 0o200)
    expect run_command("twill -o hers") == refusal(2, not_a_picture)
    set_mode("hers", 0o600)
    expect read_file("hers") == hers
  })
}

test "--out is checked before the search for a plan" with scenarios {
  with_tool(() => {
    expect run_command("twill --pedals 2 -o twill") == refusal(2, not_a_picture)
  })
}

// Saves her notes as out.svg just before a run's nth file operation, and returns how the run ended.
// Returns none if it didn't make that many.
fn run_as_she_saves(arguments: Str, operation: Int) -> CommandResult? {
  (result, saved) = sim.pause_at_file_operation(
    operation,
    1m,
    () => run_command(arguments),
    _ => write_file("out.svg", "my notes"),
  )

  if saved is none { none } else { result }
}

test "--out is checked again, in case she saved a file there during the search" with scenarios {
  with_tool(() => {
    // A run that the search refuses makes just the file operations that come before the search.
    var operation = 1
    while run_as_she_saves("twill --pedals 2 -o out.svg", operation) is not none {
      remove_file("out.svg")
      operation += 1
    }

    expect run_as_she_saves("twill -o out.svg", operation) == refusal(2, not_a_picture)
    expect read_file("out.svg") == "my notes"
  })
}
