// The command line, the files and the exit codes. No other module uses a port.
import cli
import file_details
import io
import system
import ./floats
import ./grid
import ./instructions
import ./picture/picture
import ./plan { Loom, Plan, TooFewFrames }
import ./tie_up { NoTieUp }

type Count = u32 where it >= 1, "has to be at least 1"
type Threads = Int where it <= 4000, "can be at most 4000"
type Rows = Int where it <= 10_000, "can be at most 10000"
type Pace = Duration where it >= 1ms, "has to be at least 1ms"

// Works out a loom's threading and pedal sequence for a pattern, and animates the weaving.
data Options {
  pattern: cli.FileOrDash,  // a grid of # (lengthwise thread on top) and . (underneath)
  out: cli.File?,           // where to save the SVG. Without it, the SVG is printed
  threads: Threads?,        // repeat the grid until the cloth has N lengthwise threads
  rows: Rows?,              // repeat the grid until the cloth has N rows
  card: Bool,               // give the pedal sequence as a card of pedal numbers
  frames: Count = 4,        // how many frames your loom has
  pedals: Count?,           // how many pedals it has (two more than its frames by default)
  max_float: Count = 4,     // flag a thread that passes more than N others loosely
  pace: Pace = 3s,          // how long each row takes in the animation
  effort: Count = 1,        // search N times as long for a way to manage with few pedals
}

Options is cli.Cli {
  pattern as "PATTERN", out as "-o --out", frames as "-f --frames", pedals as "-p --pedals"
}

// Most floor looms are built with two more pedals than frames.
fn Options.loom(self) -> Loom {
  Loom { frames: @frames, pedals: if @pedals is some(pedals) { pedals } else { Int(@frames) + 2 } }
}

table Trouble    | exit_code: u8 {
  loom_too_small | 1
  bad_input      | 2
  lost_output    | 3
  undecided      | 4
}

type Failure { trouble: Trouble, message: Text }

const stream_names: List<Text> = [
  "/dev/stdout", "/dev/fd/1", "/proc/self/fd/1", "/dev/stderr", "/dev/fd/2", "/proc/self/fd/2",
]

// This goes by the name, or by a link to it. If a stream is going to a file, the stream's name adds
// to that file, but the file's own name would replace it.
fn is_stream(path: Path) -> Bool {
  if stream_names.has(path.display()) { return true }
  target = file_details.link_target(path) catch _ { return false }
  stream_names.has(target.utf8_lossy())
}

// A file that can't be read isn't known to be either.
fn is_empty_or_picture(path: Path) -> Bool {
  var buffer: [u8; 4] = [0; 4]
  size = io.open(path).read_at(0, edit buffer) catch _ { return false }
  size == 0 or buffer[..size] == "<svg".bytes
}

// Only a regular file is read, since reading a pipe or a terminal would wait.
fn protect_her_file(out: Path) {
  stat = io.stat(out) catch e { fail Failure { trouble: :lost_output, message: "{e}" } }
  if stat?.kind == :file and not is_stream(out) and not is_empty_or_picture(out) {
    fail Failure {
      trouble: :bad_input,
      message: "--out would overwrite a file that isn't a picture",
    }
  }
}

fn read_pattern(path: Path?) -> grid.Grid {
  bytes = io.reader_or_stdin(path).read_all() catch e {
    fail Failure { trouble: :bad_input, message: "{e}" }
  }

  grid.parse(bytes.utf8_lossy()) catch e {
    fail Failure { trouble: :bad_input, message: e.message() }
  }
}

// The cloth is the grid's size unless she asks for more.
fn cloth_size(option: Str, asked: Int?, in_grid: Size) -> Size {
  claim fails == (asked is some(size) and size < in_grid)
  claim if succeeds { result == (asked else in_grid) }

  size = asked else in_grid
  if size < in_grid {
    fail Failure {
      trouble: :bad_input,
      message: "{option} has to be at least {in_grid}, to hold the whole grid",
    }
  }

  size
}

fn too_small(needed: Str, has: Int) -> Failure {
  Failure {
    trouble: :loom_too_small,
    message: "this pattern needs {needed}, but the loom has {has}",
  }
}

fn no_tie_up(needed: NoTieUp, pedals: Int) -> Failure {
  if needed.at_least > pedals {
    if needed.at_least == needed.enough { return too_small("{needed.enough} pedals", pedals) }
    return too_small("from {needed.at_least} to {needed.enough} pedals", pedals)
  }

  Failure {
    trouble: :undecided,
    message: "{needed.enough} pedals can weave this pattern, but the search for a way with "
      + "{pedals} gave up. A higher --effort searches longer",
  }
}

fn make_plan(pattern: grid.Grid, loom: Loom, effort: Count) -> Plan {
  claim if succeeds { result.grid == pattern and result.fits(loom) }
  claim if succeeds {
    result.route.is_best(pattern) and result.can_be_told_briefly()
  }

  claim if succeeds {
    result.was_cut_short or result.has_fewest_two_pedal_rows(loom)
  }

  claim if succeeds and result.treadling.ties.size <= 16 { result.has_fewest_reaches() }

  // She's never told that her loom is too small for a pattern that it can weave.
  claim if fails Failure(refusal) and refusal.trouble == :loom_too_small {
    every other: Plan { not (other.grid == pattern and other.fits(loom)) }
  }

  proof plan.no_plan_needs_less(pattern)
  Plan(pattern, loom, effort) catch e {
    fail match e {
      TooFewFrames(refusal) => too_small("{refusal.needed} frames", loom.frames)
      NoTieUp(needed) => no_tie_up(needed, loom.pedals)
    }
  }
}

// Unlike `io.print_error`, this fails if the text is lost.
fn write_stderr(text: Str) {
  if Stderr.write(text) is :failed(reason) { fail io.Error { path: "standard error", reason } }
}

// The instructions go to standard error if the picture has taken standard output.
fn deliver(svg: Str, words: Str, out: Path?) {
  takes_stdout = if out is some(path) { io.is_same_file(path, "/dev/stdout") } else { true }
  io.save_or_print(out, add => add(svg))
  if takes_stdout { write_stderr(words) } else { io.write_stdout(words) }
}

fn run(options: Options) {
  // The instructions are for her pattern at her size, her loom and her limit, and the picture is
  // made from the same.
  claim before instructions.write(weaving, loose, _) {
    last read_pattern returned pattern
      and weaving.grid.width == (options.threads else pattern.width)
      and weaving.grid.height() == (options.rows else pattern.height())
      and weaving.grid.repeat == pattern.repeat
      and grid.is_tiled(weaving.grid.rows, pattern.rows, pattern.repeat)
      and weaving.fits(options.loom())
      and weaving.route.is_best(weaving.grid)
      and weaving.can_be_told_briefly()
      and (weaving.treadling.ties.size > 16 or weaving.has_fewest_reaches())
      and (weaving.was_cut_short or weaving.has_fewest_two_pedal_rows(options.loom()))
      and every float: floats.Float {
        loose.has(float) == float.is_loose_in(weaving.grid, options.max_float)
      }
  }

  claim before instructions.write(weaving, loose, _) { picture.draw(weaving, loose, _) returned _ }
  claim before instructions.write(_, _, notation) { (notation == :card) == options.card }
  claim before deliver(svg, words, _) {
    picture.draw returned svg and instructions.write returned words
  }

  // Nothing is saved but under a name that has passed the check.
  claim never uses files except [files.read, io.save_or_print]
  claim before io.save_or_print(target, _) {
    if target is some(path) {
      last protect_her_file(checked) returned _ and checked.bytes == path.bytes
    }
  }

  out = options.out?.path()
  pattern = read_pattern(options.pattern.path())
  threads = cloth_size("--threads", options.threads, pattern.width)
  rows = cloth_size("--rows", options.rows, pattern.height())
  if out is some(path) { protect_her_file(path) }
  cloth = pattern.resized(threads, rows)
  weaving = make_plan(cloth, options.loom(), options.effort)
  loose = floats.find(cloth, options.max_float)
  svg = picture.draw(weaving, loose, options.pace)
  words = instructions.write(weaving, loose, if options.card { :card } else { :sentences })

  // She may have saved something under that name during a long search.
  if out is some(path) { protect_her_file(path) }
  deliver(svg, words, out) catch e { fail Failure { trouble: :lost_output, message: "{e}" } }
}

fn main() -> u8 {
  options = cli.read<Options>("loom") catch e { return cli.report(e) }
  run(options) catch failure {
    return io.report(failure.trouble.exit_code, "loom: {system.unquoted_line(failure.message)}")
  }

  0
}
