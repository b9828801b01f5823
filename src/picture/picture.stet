// Puts the views together as one SVG file.
import markup
import ../floats { Float }
import ../instructions
import ../plan { Plan }
import ./above
import ./cloth
import ./drawing { Panel, bar, card, ink, label, pale_wood, paper, warp, weft }
import ./side
import ./timeline { Timeline }

const gap = 16
const header_height = 76
const legend_height = 44

fn place(panel: Panel, x: Int, y: Int) -> Html {
  """
    <g transform='translate({x} {y})'>
    <rect width='{panel.width}' height='{panel.height}' rx='10' fill='{card}' stroke='{pale_wood}'/>
    <text x='16' y='26' font-size='15' font-weight='bold'>{panel.title}</text>
    {panel.content}
    </g>
    """
}

fn legend(loose: [Float], y: Int) -> Html {
  on_front = loose.count(float => float.is_on_front)
  """
    <g transform='translate({2 * gap} {y})'>
    {bar(0, 0, 28, 12, warp)}{label(36, 11, "lengthwise thread (warp)")}
    {bar(220, 0, 28, 12, weft)}{label(256, 11, "crosswise thread (weft)")}
    {cloth.outline(440, 0, 28, 12, true, "front")}
    {label(476, 11, "loose stretches on the front: {on_front}")}
    {cloth.outline(700, 0, 28, 12, false, "back")}
    {label(736, 11, "on the back: {loose.size - on_front}")}
    </g>
    """
}

// `pace` is how long each row takes.
pub fn draw(plan: Plan, loose: [Float], pace: Duration) -> Text {
  clock = Timeline { rows: plan.grid.height(), pace }
  top_view = above.draw(plan, loose, clock)
  side_view = side.draw(plan, clock)
  second_column = top_view.width + 2 * gap
  width = second_column + side_view.width + gap
  bottom = header_height + max(top_view.height, side_view.height)
  height = bottom + legend_height
  svg: Html = """
    <svg xmlns='http://www.w3.org/2000/svg' viewBox='0 0 {width} {height}' fill='{ink}'
     font-family='Helvetica, Arial, sans-serif' font-size='13'
     stroke-linecap='round' stroke-linejoin='round'>
    <title>Loom in Slow Motion</title>
    <rect width='{width}' height='{height}' fill='{paper}'/>
    <text x='{gap}' y='38' font-family='Georgia, serif' font-size='26'>Loom in Slow Motion</text>
    {label(gap, 60, instructions.summary(plan))}
    {place(top_view, gap, header_height)}
    {place(side_view, second_column, header_height)}
    {legend(loose, bottom + gap)}
    </svg>

    """
  svg.xml()
}
