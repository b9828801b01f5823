// Puts the views together as one SVG file.
import markup
import ../floats { Float }
import ../grid { Grid }
import ../instructions
import ../plan { Plan }
import ./above
import ./cloth
import ./drawing { Panel, bar, ink, label, off_white, pale_wood, paper, warp, weft }
import ./pedals
import ./side
import ./timeline { Timeline }

const gap = 16
const title_height = 76
const note_height = 20
const legend_height = 44
const legend_line_spacing = 24

// A panel's background may be larger than it needs, so that the panels line up.
fn place(panel: Panel, x: Int, y: Int, width: Int, height: Int) -> Html {
  """
    <g transform='translate({x} {y})'>
    <rect width='{width}' height='{height}' rx='10' fill='{off_white}' stroke='{pale_wood}'/>
    <text x='16' y='26' font-size='15' font-weight='bold'>{panel.title}</text>
    <g transform='translate({(width - panel.width) / 2} 0)'>{panel.content}</g>
    </g>
    """
}

// Wrapped turns get a second line, since the first fills a narrow picture.
fn wraps_legend(wraps: Int) -> Html {
  if wraps == 0 { return "" }
  """
    {cloth.wrap_ring(14, legend_line_spacing + 6, 5)}
    {label(36, legend_line_spacing + 11, "turns to wrap by hand: {wraps}")}
    """
}

fn legend(loose: [Float], wraps: Int, y: Int) -> Html {
  on_front = loose.count(float => float.is_on_front)
  """
    <g transform='translate({2 * gap} {y})'>
    {bar(0, 0, 28, 12, warp)}{label(36, 11, "lengthwise thread (warp)")}
    {bar(220, 0, 28, 12, weft)}{label(256, 11, "crosswise thread (weft)")}
    {cloth.outline(440, 0, 28, 12, true, "front")}
    {label(476, 11, "loose stretches on the front: {on_front}")}
    {cloth.outline(700, 0, 28, 12, false, "back")}
    {label(736, 11, "on the back: {loose.size - on_front}")}
    {wraps_legend(wraps)}
    </g>
    """
}

// `with_noun` would write "1,600 threads", and the note's numbers have no commas.
fn with_noun_no_commas(count: Size, noun: Str) -> Text {
  if count == 1 { "1 {noun}" } else { "{count} {noun}s" }
}

fn swatch_note(swatch: Grid) -> Html {
  threads = with_noun_no_commas(swatch.width, "thread")
  rows = with_noun_no_commas(swatch.height(), "row")
  size = "{threads} by {rows}"
  label(gap, 60 + note_height, "This is a swatch of {size}, from the cloth's bottom left corner.")
}

// The views weave the swatch, and the subtitle and the legend tell of the whole cloth. `pace` is
// how long each row takes.
pub fn draw(plan: Plan, loose: [Float], pace: Duration) -> Text {
  swatch = plan.swatch()
  clock = Timeline { rows: swatch.grid.height(), pace }
  top_view = above.draw(swatch, loose, clock)
  side_view = side.draw(swatch, clock)
  pedal_view = pedals.draw(swatch, clock)

  is_whole = swatch.grid.width == plan.grid.width and clock.rows == plan.grid.height()
  note: Html = if is_whole { "" } else { swatch_note(swatch.grid) }
  header_height = title_height + if is_whole { 0 } else { note_height }
  second_column = top_view.width + 2 * gap
  column_width = max(side_view.width, pedal_view.width)
  second_row = header_height + side_view.height + gap
  width = second_column + column_width + gap
  bottom = max(header_height + top_view.height, second_row + pedal_view.height)
  wraps = plan.route.wrap_count()
  height = bottom + legend_height + if wraps > 0 { legend_line_spacing } else { 0 }

  // A large picture keeps its size and scrolls, since it couldn't be read if it shrank to the
  // window.
  is_large = width > 2000 or height > 1300
  (shown_width, shown_height) = if is_large { ("{width}", "{height}") } else { ("100%", "100%") }
  svg: Html = """
    <svg xmlns='http://www.w3.org/2000/svg' viewBox='0 0 {width} {height}' fill='{ink}'
     width='{shown_width}' height='{shown_height}'
     font-family='Helvetica, Arial, sans-serif' font-size='13'
     stroke-linecap='round' stroke-linejoin='round'>
    <title>Loom in Slow Motion</title>
    <rect width='{width}' height='{height}' fill='{paper}'/>
    <text x='{gap}' y='38' font-family='Georgia, serif' font-size='26'>Loom in Slow Motion</text>
    {label(gap, 60, instructions.summary(plan))}{note}
    {place(top_view, gap, header_height, top_view.width, bottom - header_height)}
    {place(side_view, second_column, header_height, column_width, side_view.height)}
    {place(pedal_view, second_column, second_row, column_width, bottom - second_row)}
    {legend(loose, wraps, bottom + gap)}
    </svg>

    """
  svg.xml()
}
