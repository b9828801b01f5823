import random
import ./grid { parse }
import ./plan { Loom }
import ./samples { Sample, Towel, noise, roomy_loom, two_footed_plan }
import ./tie_up { NoTieUp }
import ./tie_up_model { fewest_by_trying_all }

fn numbers_in(text: Str) -> List<Int> { text.words().filter_map(word => word.to_int()) }

fn frames_in_words(frames: [Int]) -> Text {
  if frames.is_empty() { return "no frames" }
  (if frames.size == 1 { "frame " } else { "frames " }) + frames.map(frame => "{frame}").join(" ")
}

// A pedal as the page describes it.
data Tie { foot: Text, frames: List<Int> }

fn read_tie_up(lines: [Str]) -> List<Tie> {
  var ties = List<Tie>()
  for at, line in lines {
    foot = if line.contains("(left foot)") { "left" } else { "right" }
    frames = copy numbers_in(line)[1..]
    expect line == "  pedal {at + 1} ({foot} foot): {frames_in_words(frames)}"
    ties.push(Tie { foot, frames })
  }

  // Pedal 1 is on her left, so her legs don't cross.
  expect ties.map(tie => tie.foot == "right").is_sorted()
  ties
}

fn read_pedals(line: Str, ties: [Tie]) -> List<Int> {
  words = (line.cut(':').1 else panic("the row has no number")).cut(',').0.trim()
  pedals = numbers_in(words)
  match pedals {
    [] => expect words == "no pedal"
    [only] => expect words == "{ties[only - 1].foot} foot on {only}"
    [left, right] => expect words == "both feet on {left} and {right}" and left < right
    else => panic("she has two feet")
  }

  pedals
}

fn reaches_in(presses: [List<Int>], is_left: fn(Int) -> Bool) -> Int {
  presses.count(pedals => pedals is [a, b] and is_left(a) == is_left(b))
}

fn footwork_of(presses: [List<Int>], ties: [Tie]) -> List<Text> {
  var steps = 0, changes = 0, lines = List<Text>()
  for row in 1..presses.size {
    if presses[row - 1] is [from] and presses[row] is [to] and from != to {
      steps += 1
      changes += Int(ties[from - 1].foot != ties[to - 1].foot)
    }
  }

  doubles = presses.count(pedals => pedals.size == 2)
  if steps > 0 {
    lines.push("  Steps from one pedal to another that change feet: {changes} of {steps}.")
  }

  if doubles > 0 {
    lines.push("  Rows that take both feet: {doubles} of {presses.size}.")
  }

  reaches = reaches_in(presses, pedal => ties[pedal - 1].foot == "left")
  if reaches > 0 {
    lines.push(
      "  Rows where one foot reaches across: {reaches} of {presses.size}. "
        + "Put your left foot on the lower number."
    )

    // No other way to share out these pedals would need that less often.
    for split in 0..1 << ties.size {
      expect reaches <= reaches_in(presses, pedal => (split >> (pedal - 1)) & 1 == 0)
    }
  }

  lines
}

// Carries the shuttle to and fro, and returns the edge before each row where its thread would slip
// out, having gone back on the same face of the last thread that it passed.
fn slips(cloth: [List<Bool>], start: Str) -> List<Text?> {
  var is_on_left = start == "left", last_passed: Bool? = none, edges = List<Text?>()
  for cells in cloth {
    passed = if is_on_left { cells } else { cells.reversed() }
    edge = if is_on_left { "left" } else { "right" }
    edges.push(if passed.first() == last_passed { edge } else { none })
    last_passed = passed.last()
    is_on_left = not is_on_left
  }

  edges
}

// She has to be told to wrap just where the thread would slip, from the side where it slips least.
fn check_edges(cloth: [List<Bool>], start_line: Str, wraps: [Text?]) {
  [from_left, from_right] = ["left", "right"].map(
    side => slips(cloth, side).count(edge => edge is not none)
  ) else panic("a cloth has two sides")
  start = if from_left <= from_right { "left" } else { "right" }
  expect start_line == "  Start the shuttle from the {start}."
  expect wraps == slips(cloth, start)
}

fn wrapping_of(wraps: [Text?]) -> List<Text> {
  (count, turns) = (wraps.count(edge => edge is not none), wraps.size - 1)
  if count == 0 { return [] }
  ["  Turns to wrap: {count} of {turns}. Pass the shuttle around the edge thread by hand."]
}

// Does what a weaver would with the printed page, knowing nothing of the plan behind it. All else
// that the page says has to agree with what she sees the loom do.
fn follow(page: Str, loom: Loom) -> List<List<Bool>> {
  sections = page.split_text("\n\n").list()
  frames = sections[1].lines()[1..].flat_map(line => numbers_in(line))
  ties = read_tie_up(sections[2].lines()[1..])
  expect frames.all(frame => 1 <= frame <= loom.frames) and ties.size <= loom.pedals
  expect ties.all(tie => tie.frames.all(frame => frames.has(frame)))

  (start_line, sequence) = (sections[3].lines()[1], sections[3].lines()[2..])
  var presses = List<List<Int>>(), cloth = List<List<Bool>>(), wraps = List<Text?>()
  for at, whole_line in sequence.filter(line => line.starts_with("  row")) {
    (line, wrap) = whole_line.cut_text("; first wrap the ")
    wraps.push(wrap.map(words => copy words.strip_suffix(" edge") else panic("no edge is named")))
    pedals = read_pedals(line, ties)
    lifted = Set.of(pedals.flat_map(pedal => ties[pedal - 1].frames)).keys().sorted()
    expect numbers_in(line.cut(':').0) == [at + 1]
    expect line.cut(',').1 == " lifting {frames_in_words(lifted)}"
    cloth.push(frames.map(frame => lifted.has(frame)))
    presses.push(pedals)
  }

  check_edges(cloth, start_line, wraps)
  totals = footwork_of(presses, ties) + wrapping_of(wraps)
  expect sequence[cloth.size..].join("\n") == totals.join("\n")
  expect numbers_in(sections[0]) == [frames.size, cloth.size, Set.of(frames).size, ties.size]
  cloth
}

test "following the printed instructions weaves the grid, and holds its edges" (sample: Sample) {
  expect follow(write(Plan(sample.grid(), roomy_loom), []), roomy_loom) == sample.grid().rows
}

test "they weave it when rows take both feet" {
  (frames, pedals, rows) = each((3, 4, 30), (4, 6, 60), (5, 10, 16), (6, 8, 10))
  loom = Loom { frames, pedals }
  pattern = parse(noise(frames, rows).lines().map(line => line.repeat(9)).join("\n"))
  page = write(Plan(pattern, loom), [])
  expect page.contains("both feet on") and follow(page, loom) == pattern.rows
}

test "they weave it on a loom with no pedal to spare" {
  plan = two_footed_plan(each(0..40))
  loom = Loom { frames: plan.threading.frame_count(), pedals: plan.treadling.ties.size }
  expect follow(write(plan, []), loom) == plan.grid.rows
}

const cut_short =
  "  The search was cut short. A higher --effort may find fewer rows that take both feet."

test "unless she's told that the search was cut short, no tie-up has fewer two-pedal rows" {
  var rng = random.new(u64(each(0..20)))
  rows = List.filled_by(20 + rng.below(20), _ => 1 + rng.below(15))
  pattern = parse(rows.map(row => row.to_radix(2, 4)).join("\n"))
  (effort, notation) = each((u32(0), Notation.card), (0, :sentences), (1, :sentences))
  lines = write(Plan(pattern, Loom { frames: 4, pedals: 7 }, effort), [], notation).lines()
  at = lines.find_where(line => line.contains("take both feet:")) else panic("no row takes two")
  if numbers_in(lines[at])[0] != fewest_by_trying_all(rows, 4, 7) { expect lines.has(cut_short) }

  // The usual effort is plenty for four frames, and none is never enough.
  below = if lines[at + 1].contains("reaches across") { at + 2 } else { at + 1 }
  expect lines.find(cut_short) == if effort == 0 { below } else { none }
}

test "every loose stretch is listed, on its face and by the numbers that she counts" {
  pattern = parse(".#.#\n.#.#\n.##.\n#...\n.###\n")
  page = write(Plan(pattern, Loom { frames: 4, pedals: 6 }), floats.find(pattern, 2))
  expect page.split_text("\n\n").last() == """
    Loose stretches: 4, which may snag.
      lengthwise thread 1 is loose on the back over rows 3 to 5
      lengthwise thread 2 is loose on the front over rows 3 to 5
      row 1 is loose on the back over threads 2 to 4
      row 2 is loose on the front over threads 2 to 4

    """
}

fn sections_for(cloth: grid.Grid, loom: Loom) -> List<Text> {
  write(Plan(cloth, loom), []).split_text("\n\n").map(section => copy section)
}

// Goes through a list as often as the line below it says, if there's such a line.
fn repeat_as_told<T: Copy>(listed: [T], section: Str, nouns: Str) -> List<T> {
  line = section.lines().first_where(each => each.contains("Repeat")) else return copy listed
  [total, whole, extra] = numbers_in(line.replace(".", "")) else panic("it takes three numbers")
  expect line
    == "  Repeat these until you have {total} {nouns}. Whole repeats: {whole}. "
      + "Extra {nouns}: {extra}."

  var items = List<T>()
  for _ in 0..whole { items.extend(listed) }
  items.extend(listed[..extra])
  expect items.size == total and total > listed.size and extra < listed.size
  items
}

fn listed_frames(threading: Str) -> List<Int> {
  threading.lines()[1..].filter(line => not line.has(':')).flat_map(line => numbers_in(line))
}

test "the short threading is that of the cloth written out, and counts its heddles" (towel: Towel) {
  (short, full) =
    (sections_for(towel.cloth(), roomy_loom), sections_for(towel.written_out(), roomy_loom))
  expect short[0] == full[0] and short[2] == full[2]

  frames = listed_frames(full[1])
  expect listed_frames(short[1]).size == towel.sample.width
  expect repeat_as_told(listed_frames(short[1]), short[1], "threads") == frames
  if towel.extra_threads == 0 and towel.extra_rows == 0 {
    expect short == full
    return
  }

  counts = List.filled_by(Set.of(frames).size, at => "{frames.count(frame => frame == at + 1)}")
  expect short[1].ends_with("\n  Threads on each frame: {counts.join(" ")}")
}

// What each row's line tells her to do, without its number.
fn listed_rows(sequence: Str) -> List<Text> {
  lines = sequence.lines().filter(line => line.starts_with("  row"))
  List.filled_by(lines.size, row => {
    number = "{row + 1}".pad_start("{lines.size}".size)
    copy lines[row].strip_prefix("  row {number}: ") else panic("the row has the wrong number")
  })
}

// The side to start from, and the totals.
fn other_lines(sequence: Str) -> List<Str> {
  sequence.lines().filter(line => not (line.starts_with("  row") or line.starts_with("  Repeat")))
}

fn follow_rounds(towel: Towel, loom: Loom) {
  (short, full) = (sections_for(towel.cloth(), loom), sections_for(towel.written_out(), loom))
  expect short[2] == full[2] and other_lines(short[3]) == other_lines(full[3])

  (round, in_grid) = (listed_rows(short[3]), towel.sample.grid().height())
  expect round.size == min(in_grid * (1 + in_grid % 2), in_grid + towel.extra_rows)

  var rows = repeat_as_told(round, short[3], "rows")
  if round[0].ends_with(" edge, except the first time") {
    expect rows.size > round.size
    rows = rows.map(words => copy words.trim_suffix(", except the first time"))
    rows[0] = rows[0].cut(';').0
  }

  expect rows == listed_rows(full[3])
}

test "repeating the round does just what she'd be told for the cloth written out" (towel: Towel) {
  follow_rounds(towel, roomy_loom)
}

test "it does so with as few pedals as the refusal asks for" (towel: Towel) {
  narrow = Towel { ..towel, sample: Sample { ..towel.sample, width: min(towel.sample.width, 4) } }
  loom = Loom { frames: 4, pedals: 1 }
  _ = Plan(narrow.written_out(), loom) catch NoTieUp(needed) {
    expect Plan(narrow.cloth(), loom) fails NoTieUp(same) and same == needed
    follow_rounds(narrow, Loom { ..loom, pedals: needed.enough })
    return
  }

  follow_rounds(narrow, loom)
}

// Reads which way a listed stretch runs, its length, and the cell of the grid where it starts.
fn read_kind(line: Str, pattern: grid.Grid) -> (Bool, Int, Int, Int) {
  [number, from, to] = numbers_in(line) else panic("a stretch takes three numbers")
  is_row = line.starts_with("  row")
  (thread, row) = if is_row { (from, number) } else { (number, from) }
  (is_row, to - from, thread % pattern.width, row % pattern.height())
}

fn stretches_for(cloth: grid.Grid, longest: Size) -> List<Text> {
  page = write(Plan(cloth, roomy_loom), floats.find(cloth, longest))
  page.split_text("\n\n").list()[4].lines().map(line => copy line)
}

test "each loose stretch is listed, or counted once on the line of the first like it" (
  towel: Towel,
) {
  (pattern, longest) = (towel.sample.grid(), each(1, 4))
  full = stretches_for(towel.written_out(), longest)
  var kinds = Map<(Bool, Int, Int, Int), List<Text>>()
  for line in full[1..] { kinds.get_or_insert(read_kind(line, pattern), []).push(line) }

  expect stretches_for(towel.cloth(), longest)
    == [full[0]] + kinds.map((_, lines) => {
      if lines.size == 1 { lines[0] } else { "{lines[0]}, and {lines.size - 1} more like it" }
    })
}

// Copies the pedals out of the rows' sentences, as she would by hand.
fn copy_out_card(rows: [Text]) -> Text {
  var card = ""
  for at, words in rows {
    pedals = numbers_in(words.cut(',').0).map(pedal => "{pedal}")
    card.add(if at % 20 == 0 { "  " } else if at % 5 == 0 { "   " } else { " " })
    card.add(if pedals.is_empty() { "-" } else { pedals.join("+") })
    if at % 20 == 19 or at == rows.size - 1 { card.push('\n') }
  }

  card
}

// Reads the lines below a card, and returns how they'd have each row's sentence end.
fn read_wraps(lines: [Str], row_count: Size) -> List<Text> {
  var endings: List<Text> = List.filled(row_count, "")
  for line in lines {
    edge = if line.contains("left") { "left" } else { "right" }
    exception = if line.contains("except") { ", except the first time" } else { "" }
    rows = numbers_in(line)
    named = (if rows.size == 1 { "row " } else { "rows " }) + rows.map(row => "{row}").join(" ")
    expect line == "  Wrap the {edge} edge before {named} of the card{exception}."
    expect 1 <= rows.size <= 20 and rows.is_sorted()
    for row in rows {
      endings[row - 1].add(" first wrap the {edge} edge{exception}")
    }
  }

  endings
}

// The card and its wraps have to stand in for the rows' lines, and leave the rest as it is.
fn check_card(plan: Plan) {
  loose = floats.find(plan.grid, 4)
  page = write(plan, loose)
  sequence = page.split_text("\n\n").list()[3]
  row_lines = sequence.lines().filter(line => line.starts_with("  row")).join("\n") + "\n"
  (above, some(below)) = page.cut_text(row_lines) else panic("the rows' lines aren't together")
  (rows, with_card) = (listed_rows(sequence), write(plan, loose, :card))
  through_card = "{above}{copy_out_card(rows)}"
  expect with_card.starts_with(through_card) and with_card.ends_with(below)

  wrap_lines = with_card[through_card.size..with_card.size - below.size].lines()
  expect read_wraps(wrap_lines, rows.size) == rows.map(words => copy (words.cut(';').1 else ""))
}

test "the card says just what the lines that it replaces do" (towel: Towel) {
  check_card(Plan(towel.cloth(), roomy_loom))
}

test "it does so for rows of no pedal, one and two" { check_card(two_footed_plan(each(0..40))) }

test "it does so wherever its last line ends, and with pedals of two digits" {
  loom = each(Loom { frames: 4, pedals: 6 }, roomy_loom)
  check_card(Plan(parse(noise(loom.frames, each(1..=81))), loom))
}

test "the rows to wrap come twenty to a line, the left edge's first" {
  page = write(Plan(parse("#\n".repeat(43)), Loom { frames: 1, pedals: 1 }), [], :card)
  expect page.lines().filter(line => line.starts_with("  Wrap")) == [
    "  Wrap the left edge before rows 3 5 7 9 11 13 15 17 19 21 23 25 27 29 31 33 35 37 39 41 "
      + "of the card.",
    "  Wrap the left edge before row 43 of the card.",
    "  Wrap the right edge before rows 2 4 6 8 10 12 14 16 18 20 22 24 26 28 30 32 34 36 38 40 "
      + "of the card.",
    "  Wrap the right edge before row 42 of the card.",
  ]
}
