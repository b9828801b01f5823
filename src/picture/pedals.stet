// The pedals as she sees them, with their ties, her feet and the sequence that she's following.
import markup
import ../feet { Foot }
import ../instructions
import ../plan { Plan }
import ./drawing { Panel, bar, frame_badge, label, off_white, pale_wood, paper, shoe_leather, wood }
import ./timeline { Timeline }

const top = 58
const pedal_spacing = 40
const tie_spacing = 18
const line_spacing = 24
const lines_shown = 7
const narrowest_sequence = 230
const line_margin = 10

// The viewer chooses the font, so this is more than a line's letters average in any likely one.
const letter_width = 7

// A gap divides the left foot's pedals from the right's.
fn pedal_x(plan: Plan, pedal: Size) -> Int {
  66 + pedal * pedal_spacing + if plan.foot_for(pedal) == :right { 16 } else { 0 }
}

fn ties_bottom(plan: Plan) -> Int { top + 6 + plan.threading.frame_count() * tie_spacing }

fn plank(plan: Plan, clock: Timeline, pedal: Size) -> Html {
  x = pedal_x(plan, pedal)
  length = ties_bottom(plan) - top + 76
  var ties = List<Html>()
  for frame, is_tied in plan.treadling.ties[pedal] {
    if is_tied {
      ties.push(frame_badge(x, ties_bottom(plan) - 10 - frame * tie_spacing, frame))
    }
  }

  pressed = clock.while_pressed([0], [1], row => plan.treadling.presses[row].pedals().has(pedal))
  """
    {label(x, top - 7, "{pedal + 1}", :middle)}{bar(x - 16, top, 32, length, pale_wood)}
    {pressed.fade(bar(x - 16, top, 32, length, wood))}{ties}
    """
}

// A foot waits behind the last pedal that it pressed, unless the other foot needs the room.
fn shoe(plan: Plan, clock: Timeline, foot: Foot) -> Html {
  (on, off) = (ties_bottom(plan) + 8, ties_bottom(plan) + 82)
  home = if foot == :left { 28 } else { pedal_x(plan, plan.treadling.ties.size) }
  var x = home, position = clock.track([home, off])
  for row in 0..clock.rows {
    if plan.pedal_under(foot, row) is some(pedal) {
      x = pedal_x(plan, pedal)
      position.move(row, :step, [x, on])
      continue
    }

    for pedal in plan.treadling.presses[row].pedals() {
      other = pedal_x(plan, pedal)
      x = if foot == :left { min(x, other - pedal_spacing) } else { max(x, other + pedal_spacing) }
    }

    position.move(row, :step, [x, off])
  }

  sole: Html = """
    <path d='M0 0C14 0 14 22 10 34C7 42 13 58 0 58C-13 58 -7 42 -10 34C-14 22 -14 0 0 0Z'
     fill='{shoe_leather}'/>
    <text y='25' text-anchor='middle' fill='{off_white}'>{foot.name[..1].upper_ascii()}</text>
    """
  "<g id='{foot.name}-foot'>{position.transform(:translate, sole)}</g>"
}

fn row_in_words(plan: Plan, row: Size) -> Text {
  reminder = instructions.wrap_reminder(plan.route.wraps[row])
  "Row {row + 1}: {instructions.pedals_pressed(plan, row)}{reminder}"
}

fn sequence_width(rows: [Text]) -> Int {
  var width = narrowest_sequence
  for words in rows {
    width = max(width, words.size * letter_width + 2 * line_margin)
  }

  width
}

// The list scrolls so that the row being woven is always on the second line.
fn sequence(rows: [Text], clock: Timeline, x: Int, width: Int) -> Html {
  var position = clock.track([0, 0]), lines = List<Html>()
  for row, words in rows {
    position.move(row, :step, [0, -row * line_spacing])
    y = top + (row + 1) * line_spacing + 16
    lines.push("<text x='{x + line_margin}' y='{y}'>{words}</text>")
  }

  """
    {bar(x, top + line_spacing, width, line_spacing, paper)}
    <clipPath id='sequence'>{bar(x, top, width, lines_shown * line_spacing, off_white)}</clipPath>
    <g clip-path='url(#sequence)'>{position.transform(:translate, Html.join(lines))}</g>
    """
}

pub fn draw(plan: Plan, clock: Timeline) -> Panel {
  count = plan.treadling.ties.size
  sequence_x = max(pedal_x(plan, count) + 20, 314)
  rows = List.filled_by(clock.rows, row => row_in_words(plan, row))
  width = sequence_width(rows)
  content: Html = """
    {List.filled_by(count, pedal => plank(plan, clock, pedal))}
    {shoe(plan, clock, :left)}{shoe(plan, clock, :right)}
    {sequence(rows, clock, sequence_x, width)}
    """
  Panel {
    title: "Pedals, and the frames that they lift",
    width: sequence_x + width + 16,
    height: ties_bottom(plan) + 152,
    content,
  }
}
