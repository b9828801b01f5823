// The plan in words. The code counts threads, frames, pedals and rows from 0, and these from 1.
import ./edges { Side }
import ./feet
import ./floats { Float }
import ./grid { Grid }
import ./plan { Plan }
import ./treadling { Press }

// How the pedal sequence is told: in a sentence for each row, or by the pedals' numbers alone.
pub type Notation = sentences | card

fn numbered(indexes: [Int]) -> Text { indexes.map(index => "{index + 1}").join(" ") }

fn frames_where(plan: Plan, is_wanted: fn(Size) -> Bool) -> Text {
  var frames = List<Int>()
  for frame in 0..plan.threading.frame_count() {
    if is_wanted(frame) { frames.push(frame) }
  }

  match frames.size {
    0 => "no frames"
    1 => "frame {numbered(frames)}"
    else => "frames {numbered(frames)}"
  }
}

pub fn frames_lifted(plan: Plan, row: Size) -> Text {
  frames_where(plan, frame => plan.treadling.is_up(row, frame))
}

pub fn pedals_pressed(plan: Plan, row: Size) -> Text {
  match plan.treadling.presses[row] {
    :rest => "no pedal"
    :one(pedal) => "{plan.foot_for(pedal).name} foot on {pedal + 1}"
    :two(left, right) => "both feet on {left + 1} and {right + 1}"
  }
}

// Ends a row's line. It's empty unless the turn before that row has to be wrapped.
pub fn wrap_reminder(wrap: Side?) -> Text {
  if wrap is some(edge) { "; first wrap the {edge.name} edge" } else { "" }
}

pub fn summary(plan: Plan) -> Text {
  threads = plan.grid.width.with_noun("lengthwise thread", "lengthwise threads")
  rows = plan.grid.height().with_noun("row", "rows")
  frames = plan.threading.frame_count().with_noun("frame", "frames")
  pedals = plan.treadling.ties.size.with_noun("pedal", "pedals")
  "{threads} and {rows}, on {frames} and {pedals}"
}

// Follows a list of threads or rows. It's empty if the list has them all.
fn repeating(listed: Size, total: Size, nouns: Str) -> Text {
  if total == listed { return "" }
  "  Repeat these until you have {total} {nouns}. "
    + "Whole repeats: {total / listed}. Extra {nouns}: {total % listed}.\n"
}

fn heddles(plan: Plan) -> Text {
  if plan.grid.is_one_repeat() { return "" }
  var counts = List.filled(plan.threading.frame_count(), 0)
  for frame in plan.threading.frame_of { counts[frame] += 1 }
  "  Threads on each frame: {counts.map(count => "{count}").join(" ")}\n"
}

// Threads and rows come in fives, so that she can keep her place.
fn in_fives(entries: [Text]) -> Text {
  var text = ""
  for line in entries.chunks(20) {
    text.add("  {line.chunks(5).map(group => group.join(" ")).join("   ")}\n")
  }

  text
}

fn threading_section(plan: Plan) -> Text {
  var text = "Threading: each lengthwise thread's frame, from the left. Frame 1 is nearest you.\n"
  listed = plan.grid.repeat.threads
  text.add(in_fives(plan.threading.frame_of[..listed].map(frame => "{frame + 1}")))
  text + repeating(listed, plan.grid.width, "threads") + heddles(plan)
}

fn tie_up_section(plan: Plan) -> Text {
  var text = "Tie-up: the frames that each pedal lifts. Pedal 1 is on your left.\n"
  for pedal, tie in plan.treadling.ties {
    frames = frames_where(plan, frame => tie[frame])
    text.add("  pedal {pedal + 1} ({plan.foot_for(pedal).name} foot): {frames}\n")
  }

  text
}

fn changes_of_feet(plan: Plan) -> Text {
  var steps = 0, changes = 0
  for row in 0..plan.grid.height() {
    step = feet.step_after(plan.treadling.presses, row) else continue
    steps += 1
    if plan.foot_for(step.from) != plan.foot_for(step.to) { changes += 1 }
  }

  if steps == 0 { return "" }
  "  Steps from one pedal to another that change feet: {changes} of {steps}.\n"
}

fn both_feet(plan: Plan) -> Text {
  doubles = plan.treadling.two_pedal_rows()
  if doubles == 0 { return "" }
  "  Rows that take both feet: {doubles} of {plan.grid.height()}.\n"
}

fn reaching(plan: Plan) -> Text {
  reaches = feet.rows_that_reach(plan.treadling.presses, plan.left_pedals)
  if reaches == 0 { return "" }
  "  Rows where one foot reaches across: {reaches} of {plan.grid.height()}. "
    + "Put your left foot on the lower number.\n"
}

// If no row takes both feet, a longer search has nothing to gain.
fn search_warning(plan: Plan) -> Text {
  if not plan.was_cut_short or plan.treadling.two_pedal_rows() == 0 { return "" }
  "  The search was cut short. A higher --effort may find fewer rows that take both feet.\n"
}

fn wrapping(plan: Plan) -> Text {
  (wraps, turns) = (plan.route.wrap_count(), plan.grid.height() - 1)
  if wraps == 0 { return "" }
  "  Turns to wrap: {wraps} of {turns}. Pass the shuttle around the edge thread by hand.\n"
}

// The listed rows before which she wraps this edge in the first round.
fn rows_to_wrap(plan: Plan, listed: Size, edge: Side) -> List<Int> {
  claim every row: Int {
    result.has(row) == (0 < row < listed and plan.route.wraps[row] == edge)
  }

  // Going round and round the card, she wraps every turn that the whole cloth needs, and no other.
  spec round = plan.grid.repeat.round()
  claim if plan.can_be_told_briefly() and listed == min(round, plan.grid.height()) {
    every row, wrap in plan.route.wraps {
      if row % round > 0 { result.has(row % round) == (wrap == edge) }
    }
  }

  var rows = List<Int>()
  for row in 0..listed {
    if plan.route.wraps[row] == edge { rows.push(row) }
  }

  rows
}

// Tells her to wrap an edge before each of these listed rows. `exception` ends the sentence.
data WrapNote { edge: Side, rows: List<Int>, exception: Text = "" }

// The turn between rounds is told with the first row, though no turn comes before the cloth's own.
fn wrap_notes(plan: Plan, listed: Size) -> List<WrapNote> {
  var notes = List<WrapNote>()
  if plan.wrap_between_rounds() is some(edge) {
    notes.push(WrapNote { edge, rows: [0], exception: ", except the first time" })
  }

  for edge in Side.all {
    notes.push(WrapNote { edge, rows: rows_to_wrap(plan, listed, edge) })
  }

  notes
}

fn sentences(plan: Plan, listed: Size) -> Text {
  var endings: List<Text> = List.filled(listed, "")
  for note in wrap_notes(plan, listed) {
    for row in note.rows { endings[row] = wrap_reminder(note.edge) + note.exception }
  }

  var text = ""
  digits = "{listed}".size
  for row, ending in endings {
    number = "{row + 1}".pad_start(digits)
    text.add("  row {number}: {pedals_pressed(plan, row)}, ")
    text.add("lifting {frames_lifted(plan, row)}{ending}\n")
  }

  text
}

fn card_entry(press: Press) -> Text {
  claim result
    == if press is :rest { "-" } else { press.pedals().map(pedal => "{pedal + 1}").join("+") }

  match press {
    :rest => "-"
    :one(pedal) => "{pedal + 1}"
    :two(left, right) => "{left + 1}+{right + 1}"
  }
}

// The card holds only pedals, and without these lines she couldn't hold her edges.
fn card_wraps(plan: Plan, listed: Size) -> Text {
  var text = ""
  for note in wrap_notes(plan, listed) {
    for rows in note.rows.chunks(20) {
      noun = if rows.size == 1 { "row" } else { "rows" }
      text.add("  Wrap the {note.edge.name} edge before {noun} {numbered(rows)} ")
      text.add("of the card{note.exception}.\n")
    }
  }

  text
}

fn card(plan: Plan, listed: Size) -> Text {
  claim before in_fives(entries) {
    entries.size == listed
      and every row, entry in entries { entry == card_entry(plan.treadling.presses[row]) }
  }

  in_fives(plan.treadling.presses[..listed].map(card_entry)) + card_wraps(plan, listed)
}

fn sequence_section(plan: Plan, notation: Notation) -> Text {
  var text =
    "Pedal sequence: row 1 is the bottom line of your grid, as cloth grows away from you.\n"
  text.add("  Start the shuttle from the {plan.route.start.name}.\n")
  listed = min(plan.grid.repeat.round(), plan.grid.height())
  text.add(match notation {
    :sentences => sentences(plan, listed)
    :card => card(plan, listed)
  })

  text.add(repeating(listed, plan.grid.height(), "rows"))
  text.add(changes_of_feet(plan) + both_feet(plan) + reaching(plan))
  text + search_warning(plan) + wrapping(plan)
}

pub fn describe(float: Float) -> Text {
  face = if float.is_on_front { "front" } else { "back" }
  span = "{float.stretch.start + 1} to {float.stretch.end}"
  match float.direction {
    :lengthwise => "lengthwise thread {float.thread + 1} is loose on the {face} over rows {span}"
    :crosswise => "row {float.thread + 1} is loose on the {face} over threads {span}"
  }
}

fn floats_section(loose: [Float], cloth: Grid) -> Text {
  if loose.is_empty() { return "Loose stretches: none.\n" }
  var text = "Loose stretches: {loose.size}, which may snag.\n"

  // No two are alike in a single repeat, and comparing them would slow down a large grid.
  if cloth.is_one_repeat() {
    for float in loose { text.add("  {describe(float)}\n") }
    return text
  }

  for group in floats.group_alike(loose, cloth.repeat) {
    more = if group.others > 0 { ", and {group.others} more like it" } else { "" }
    text.add("  {describe(group.first)}{more}\n")
  }

  text
}

pub fn write(plan: Plan, loose: [Float], notation: Notation = :sentences) -> Text {
  [
    "{summary(plan)}.\n",
    threading_section(plan),
    tie_up_section(plan),
    sequence_section(plan, notation),
    floats_section(loose, plan.grid),
  ].join("\n")
}
