// Where the picture goes, and which of her files `--out` may replace. test/out.sh has links, pipes
// and streams.
import file_details
import server/scenarios {
  CommandResult, main_host, read_file, read_file_bytes, run_command, write_file,
}
import ../main { refusal, with_tool }
import ../samples { Sample, twill }

const not_a_picture = "--out would overwrite a file that isn't a picture"

test "the picture is printed or saved, and never mixed with the instructions" with scenarios {
  with_tool(() => {
    printed = run_command("twill")
    expect printed.stdout.starts_with("<svg ") and printed.stdout.ends_with("</svg>\n")
    expect run_command("twill -o out.svg") == CommandResult { stdout: printed.stderr }
    expect read_file("out.svg") == printed.stdout
  })
}

test "a run that fails leaves her files alone" with scenarios {
  with_tool(() => {
    expect run_command("twill -o ./twill") == refusal(2, not_a_picture)
    expect read_file("twill") == twill
    expect run_command("twill --frames 3 -o out.svg").exit_code == 1
    expect read_file("out.svg") is none
    expect run_command("twill -o nowhere/out.svg").exit_code == 3
  })
}

test "a pattern that comes through a pipe isn't overwritten" with scenarios {
  with_tool(() => {
    expect run_command("- -o twill", input: twill).exit_code == 2
    expect read_file("twill") == twill
  })
}

test "--out never replaces a pattern, whichever one is woven" (sample: Sample) with scenarios {
  (over, under, line_end) = each(("#", ".", "\n"), ("X", "-", " \r\n"), ("1", "0", "\n\n"))
  hers = sample.grid().rows
    .map(cells => cells.map(is_over => if is_over { over } else { under }).join(""))
    .join(line_end)
  with_tool(() => {
    write_file("hers", hers)
    for (source, input) in [("hers", ""), ("twill", ""), ("-", hers[..]), ("-", twill)] {
      expect run_command("{source} --frames 6 --pedals 64 -o hers", input: input).exit_code == 2
      expect read_file("hers") == hers
    }
  })
}

test "--out leaves a pattern with a title alone, though it can't be woven" with scenarios {
  with_tool(() => {
    write_file("mine.txt", "{twill}my twill\n")
    expect run_command("twill -o mine.txt") == refusal(2, not_a_picture)

    woven = run_command("mine.txt -o p.svg")
    expect woven.exit_code == 2 and woven.stdout == "" and woven.stderr.contains("line 5")
  })
}

test "--out replaces a file just if it's empty or a picture" (rest: List<u8>) with scenarios {
  hers = concat([each("", "<", "<sv", "<svg", "<SVG", " <svg", "<?xml?><svg", twill), rest])
  with_tool(() => {
    write_file("hers", hers)
    result = run_command("twill -o hers")
    if hers.is_empty() or hers.starts_with("<svg") {
      expect result.exit_code == 0 and read_file("hers") == run_command("twill").stdout
    } else {
      expect result == refusal(2, not_a_picture) and read_file_bytes("hers") == hers
    }
  })
}

fn set_mode(path: Path, mode: Int) {
  main_host().edit_disk(disk => {
    with Fs, Disk, FileInfo, FileControl = edit disk {
      file_details.chmod(path, mode) catch e { panic("{e}") }
    }
  })
}

test "--out leaves a file that can't be read, whatever it holds" with scenarios {
  hers = each("", "<svg/>", twill)
  with_tool(() => {
    write_file("hers", hers)
    set_mode("hers", 0o200)
    expect run_command("twill -o hers") == refusal(2, not_a_picture)
    set_mode("hers", 0o600)
    expect read_file("hers") == hers
  })
}

test "--out does replace an earlier picture, or an empty file" with scenarios {
  with_tool(() => {
    write_file("out.svg", each("", run_command("-", input: "#").stdout))
    expect run_command("twill -o out.svg").exit_code == 0
    expect read_file("out.svg") == run_command("twill").stdout
  })
}
