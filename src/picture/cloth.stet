// The finished cloth from above, in units of which each thread takes `cell`.
import markup
import ../edges { Side }
import ../floats { Float }
import ../grid { Grid }
import ../instructions
import ../plan { Plan }
import ./drawing { stroke, warning, warp, weft, wrapped }

pub const cell = 10

// Calls `visit` with the start and end of each unbroken run of positions that pass the test.
fn each_run(size: Size, test: fn(Size) -> Bool, visit: fn(Int, Int)) {
  var start = 0
  for at in 0..=size {
    if at < size and test(at) { continue }
    if at > start { visit(start, at) }
    start = at + 1
  }
}

// A stroke stops short of its run's ends, to leave room for its round caps.
const cap = 3

// The paths are drawn from what the pedals lift, and not copied from the grid.
fn warp_on_top(plan: Plan) -> Text {
  height = plan.grid.height()
  var path = ""
  for thread, frame in plan.threading.frame_of {
    each_run(
      height,
      row => plan.treadling.is_up(row, frame),
      (start, end) => {
        (x, y) = (thread * cell + cell / 2, (height - end) * cell + cap)
        path.add("M{x} {y}v{(end - start) * cell - 2 * cap}")
      },
    )
  }

  path
}

fn row_middle(plan: Plan, row: Int) -> Int { (plan.grid.height() - row) * cell - cell / 2 }

fn weft_on_top(plan: Plan) -> Text {
  frame_of = plan.threading.frame_of
  var path = ""
  for row in 0..plan.grid.height() {
    each_run(
      frame_of.size,
      thread => not plan.treadling.is_up(row, frame_of[thread]),
      (start, end) => {
        path.add("M{start * cell + cap} {row_middle(plan, row)}h{(end - start) * cell - 2 * cap}")
      },
    )
  }

  path
}

fn edge_x(plan: Plan, edge: Side) -> Int {
  if edge == :left { 0 } else { plan.grid.width * cell }
}

// The crosswise thread is all one piece, which turns at the edges.
fn whole_weft(plan: Plan) -> Text {
  var path = "M{edge_x(plan, plan.route.start)} {row_middle(plan, 0)}"
  for row in 0..plan.grid.height() {
    if row > 0 {
      path.add("a5 5 0 0 {Int(plan.route.side_before(row) == :left)} 0 -{cell}")
    }

    path.add("H{edge_x(plan, plan.route.side_before(row + 1))}")
  }

  path
}

// A ring on a turn that's wrapped by hand. Its shape sets it apart as well as its color.
pub fn wrap_ring(x: Int, y: Int, radius: Int) -> Html {
  """
    <circle class='wrap' cx='{x}' cy='{y}' r='{radius}' fill='white' stroke='{wrapped}'
     stroke-width='{radius}'/>
    """
}

// Each ring is at the tip of its turn, where it hides none of the pattern.
fn wrapped_turns(plan: Plan) -> List<Html> {
  var rings = List<Html>()
  for row, wrap in plan.route.wraps {
    edge = wrap else continue
    x = edge_x(plan, edge) + if edge == :left { -cell / 2 } else { cell / 2 }
    rings.push(wrap_ring(x, row_middle(plan, row) + cell / 2, 3))
  }

  rings
}

// A white edge lets the outline show on either color of thread.
pub fn outline(x: Int, y: Int, width: Int, height: Int, is_on_front: Bool, tip: Str) -> Html {
  dashes = if is_on_front { "none" } else { "1.5 3" }
  """
    <rect x='{x}' y='{y}' width='{width}' height='{height}' rx='4' fill='none' stroke='white'
     stroke-width='1.8'/>
    <rect class='float' x='{x}' y='{y}' width='{width}' height='{height}' rx='4' fill='{warning}'
     fill-opacity='0.05' stroke='{warning}' stroke-width='1.3' stroke-dasharray='{dashes}'>
    <title>{tip}</title></rect>
    """
}

// Outlines as much of a loose stretch as falls in the swatch. Its tip tells of the whole stretch.
fn flag(float: Float, swatch: Grid) -> Html? {
  (start, end) = (float.stretch.start, float.stretch.end)
  (left, bottom, right, above) = match float.direction {
    :lengthwise => (float.thread, start, float.thread + 1, end)
    :crosswise => (start, float.thread, end, float.thread + 1)
  }

  (across, down) = (min(right, swatch.width) - left, min(above, swatch.height()) - bottom)
  if across <= 0 or down <= 0 { return none }
  top = swatch.height() - bottom - down
  tip = instructions.describe(float)
  outline(
    left * cell + 1,
    top * cell + 1,
    across * cell - 2,
    down * cell - 2,
    float.is_on_front,
    tip,
  )
}

// Each thread is stroked three times, as its shadow, its body and its highlight.
pub fn draw(plan: Plan, loose: [Float]) -> Html {
  (width, height) = (plan.grid.width * cell, plan.grid.height() * cell)
  """
    <defs>
    <clipPath id='rows'><rect width='{width}' height='{height}'/></clipPath>
    <path id='weft-on-top' d='{weft_on_top(plan)}'/>
    <path id='warp-on-top' d='{warp_on_top(plan)}'/>
    </defs>
    <rect width='{width}' height='{height}' fill='#4a4654'/>
    {stroke(whole_weft(plan), "#dba643", 5.0)}
    <use href='#weft-on-top' stroke='#b5822a' stroke-width='9'/>
    <use href='#weft-on-top' stroke='{weft}' stroke-width='7.4'/>
    <use href='#weft-on-top' stroke='#f9d98f' stroke-width='2.4' y='-1'/>
    <g clip-path='url(#rows)'>
    <use href='#warp-on-top' stroke='#172b55' stroke-width='9'/>
    <use href='#warp-on-top' stroke='{warp}' stroke-width='7.4'/>
    <use href='#warp-on-top' stroke='#4668ab' stroke-width='2.4' x='-1'/>
    </g>
    {wrapped_turns(plan)}
    {loose.filter_map(float => flag(float, plan.grid))}
    """
}
