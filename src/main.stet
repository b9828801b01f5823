// The command line, the files and the exit codes. No other module uses a port.
import cli
import io
import system
import ./floats
import ./grid
import ./instructions
import ./plan { Loom, Plan, TooFewFrames }
import ./tie_up { NoTieUp }

type Count = u32 where it >= 1, "has to be at least 1"

// Works out how to weave a pattern.
data Options {
  pattern: cli.FileOrDash,  // a grid of # (lengthwise thread on top) and . (underneath)
  frames: Count = 4,        // how many frames your loom has
  pedals: Count?,           // how many pedals it has (two more than its frames by default)
  max_float: Count = 4,     // flag a thread that passes more than N others loosely
  effort: Count = 1,        // search N times as long for a way to manage with few pedals
}

Options is cli.Cli {
  pattern as "PATTERN", frames as "-f --frames", pedals as "-p --pedals"
}

// Most floor looms are built with two more pedals than frames.
fn Options.loom(self) -> Loom {
  Loom { frames: @frames, pedals: if @pedals is some(pedals) { pedals } else { Int(@frames) + 2 } }
}

table Trouble    | exit_code: u8 {
  loom_too_small | 1
  bad_input      | 2
  lost_output    | 3
  undecided      | 4
}

type Failure { trouble: Trouble, message: Text }

fn read_pattern(path: Path?) -> grid.Grid {
  bytes = io.reader_or_stdin(path).read_all() catch e {
    fail Failure { trouble: :bad_input, message: "{e}" }
  }

  grid.parse(bytes.utf8_lossy()) catch e {
    fail Failure { trouble: :bad_input, message: e.message() }
  }
}

fn too_small(needed: Str, has: Int) -> Failure {
  Failure {
    trouble: :loom_too_small,
    message: "this pattern needs {needed}, but the loom has {has}",
  }
}

fn no_tie_up(needed: NoTieUp, pedals: Int) -> Failure {
  if needed.at_least == needed.enough { return too_small("{needed.enough} pedals", pedals) }
  if needed.at_least > pedals {
    return too_small("from {needed.at_least} to {needed.enough} pedals", pedals)
  }

  Failure {
    trouble: :undecided,
    message: "{needed.enough} pedals can weave this pattern, but the search for a way with "
      + "{pedals} gave up. A higher --effort searches longer",
  }
}

fn make_plan(pattern: grid.Grid, loom: Loom, effort: Count) -> Plan {
  Plan(pattern, loom, effort) catch e {
    fail match e {
      TooFewFrames(refusal) => too_small("{refusal.needed} frames", loom.frames)
      NoTieUp(needed) => no_tie_up(needed, loom.pedals)
    }
  }
}

fn run(options: Options) {
  pattern = read_pattern(options.pattern.path())
  weaving = make_plan(pattern, options.loom(), options.effort)
  loose = floats.find(pattern, options.max_float)
  io.write_stdout(instructions.write(weaving, loose)) catch e {
    fail Failure { trouble: :lost_output, message: "{e}" }
  }
}

fn main() -> u8 {
  options = cli.read<Options>("loom") catch e { return cli.report(e) }
  run(options) catch failure {
    return io.report(failure.trouble.exit_code, "loom: {system.unquoted_line(failure.message)}")
  }

  0
}
