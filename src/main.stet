// The command line, the files and the exit codes. No other module uses a port.
import cli
import io
import system
import ./grid

// Works out how to weave a pattern.
data Options {
  pattern: cli.FileOrDash,  // a grid of # (lengthwise thread on top) and . (underneath)
}

Options is cli.Cli { pattern as "PATTERN" }

table Trouble | exit_code: u8 {
  bad_input   | 2
}

type Failure { trouble: Trouble, message: Text }

fn read_pattern(path: Path?) -> grid.Grid {
  bytes = io.reader_or_stdin(path).read_all() catch e {
    fail Failure { trouble: :bad_input, message: "{e}" }
  }

  grid.parse(bytes.utf8_lossy()) catch e {
    fail Failure { trouble: :bad_input, message: e.message() }
  }
}

fn run(options: Options) {
  pattern = read_pattern(options.pattern.path())
  Console.print("{pattern.width} lengthwise threads, {pattern.height()} rows")
}

fn main() -> u8 {
  options = cli.read<Options>("loom") catch e { return cli.report(e) }
  run(options) catch failure {
    return io.report(failure.trouble.exit_code, "loom: {system.unquoted_line(failure.message)}")
  }

  0
}
