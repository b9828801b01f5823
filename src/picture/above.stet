// The loom from above, with the weaver at the bottom. New rows join the cloth at a fixed line,
// which weavers call the fell, and the cloth is wound toward her to make room for them.
import markup
import ../edges { Route }
import ../floats { Float }
import ../plan { Plan }
import ./cloth
import ./drawing {
  Panel, bar, dark_wood, frame_badge, frame_color, label, pale_warp, pale_wood, stroke, warp, weft,
  wood,
}
import ./timeline { Timeline }

const back_beam_y = 48
const shortest_loom = 690
const frame_spacing = 22
const side_margin = 124

// `pitch` is the room for each thread. `left` and `right` are the edges of the cloth, and the rest
// are distances from the top. The shuttle travels along the `lane`.
data Layout {
  pitch: Int,
  left: Int,
  right: Int,
  beater: Int,
  lane: Int,
  fell: Int,
  front_beam: Int,
}

// Threads get thinner to fit a large pattern. Once they can barely be seen, the picture grows
// instead.
fn Layout.of(plan: Plan) -> Layout {
  pitch = min(520 / plan.grid.width, 440 / plan.grid.height()).clamp(6, 32).round_down(2)
  beater = back_beam_y + 60 + plan.threading.frame_count() * frame_spacing
  fell = beater + 72
  Layout {
    pitch,
    left: side_margin,
    right: side_margin + plan.grid.width * pitch,
    beater,
    lane: beater + 28,
    fell,
    front_beam: max(fell + plan.grid.height() * pitch + 20, shortest_loom),
  }
}

// A path with an upright stroke on each thread of this frame.
fn Layout.threads(self, plan: Plan, frame: Size, top: Int, bottom: Int) -> Text {
  var path = ""
  for thread, its_frame in plan.threading.frame_of {
    if its_frame == frame {
      path.add("M{@left + thread * @pitch + @pitch / 2} {top}V{bottom}")
    }
  }

  path
}

fn Layout.crossbar(self, y: Int, height: Int, color: Str) -> Html {
  bar(@left - 30, y - height / 2, @right - @left + 60, height, color)
}

fn Layout.edge_before(self, route: Route, row: Size) -> Int {
  if route.side_before(row) == :left { @left } else { @right }
}

fn Layout.shuttle_before(self, route: Route, row: Size) -> Int {
  if route.side_before(row) == :left { @left - 66 } else { @right + 66 }
}

fn shuttle(route: Route, layout: Layout, clock: Timeline) -> Html {
  var position = clock.track([layout.shuttle_before(route, 0), layout.lane])
  for row in 0..clock.rows {
    position.move(row, :throw, [layout.shuttle_before(route, row + 1), layout.lane])
  }

  boat: Html = """
    <path d='M-50 0Q-34 -13 -18 -13H18Q34 -13 50 0Q34 13 18 13H-18Q-34 13 -50 0Z'
     fill='{wood}' stroke='{dark_wood}' stroke-width='1.5'/>
    {bar(-24, -8, 48, 16, dark_wood)}{bar(-20, -6, 40, 12, weft)}
    """
  "<g id='shuttle'>{position.transform(:translate, boat)}</g>"
}

// The thread runs from the last row, through the two ends of the new one, to the shuttle.
fn trailing_thread(route: Route, layout: Layout, clock: Timeline) -> Html {
  (lane, slot) = (layout.lane, layout.fell + layout.pitch / 2)
  edge = layout.edge_before(route, 0)
  var points =
    clock.track([edge, slot, edge, slot, edge, slot, layout.shuttle_before(route, 0), lane])
  for row in 0..clock.rows {
    (near, far) = (layout.edge_before(route, row), layout.edge_before(route, row + 1))
    (start, end) = (layout.shuttle_before(route, row), layout.shuttle_before(route, row + 1))
    last_row = if row == 0 { slot } else { slot + layout.pitch }
    points.move(row, :step, [near, last_row, near, lane, start, lane, start, lane])
    points.move(row, :throw, [near, last_row, near, lane, end, lane, end, lane])
    points.move(row, :beat, [near, last_row, near, slot, far, slot, end, lane])
    points.jump_after(row, :beat, [far, slot, far, slot, far, slot, end, lane])
  }

  points.line(weft, F64(layout.pitch) / 4.0 + 2.0)
}

// Lifted threads are drawn again, darker and over the shuttle.
fn lifted_threads(plan: Plan, layout: Layout, clock: Timeline, frame: Size) -> Html {
  path = layout.threads(plan, frame, back_beam_y, layout.fell + layout.pitch)
  shown = clock.while_pressed([0], [1], row => plan.treadling.is_up(row, frame))
  "<g id='lifted-{frame}'>{shown.fade(stroke(path, warp, F64(layout.pitch) / 2.0))}</g>"
}

// A frame has an eye on each of its threads. It takes on its color and casts a shadow as it rises.
fn frame_bar(plan: Plan, layout: Layout, clock: Timeline, frame: Size) -> Html {
  y = layout.beater - 32 - frame * frame_spacing
  eyes = layout.threads(plan, frame, y - 1, y + 1)
  eye_size = F64(min(layout.pitch - 1, 9))
  shown = clock.while_pressed([0], [1], row => plan.treadling.is_up(row, frame))
  raised: Html = """
    <g opacity='0.25'>{layout.crossbar(y + 5, 16, "black")}</g>
    {layout.crossbar(y, 18, frame_color(frame))}{stroke(eyes, "white", eye_size)}
    """
  """
    {layout.crossbar(y, 14, pale_wood)}{stroke(eyes, frame_color(frame), eye_size)}
    {shown.fade(raised)}{frame_badge(layout.left - 44, y, frame)}
    """
}

fn beater(layout: Layout, clock: Timeline) -> Html {
  var position = clock.track([0, layout.beater])
  for row in 0..clock.rows {
    position.move(row, :beat, [0, layout.fell - 4])
    position.move(row, :release, [0, layout.beater])
  }

  beam: Html = "{layout.crossbar(0, 10, dark_wood)}{label(layout.right + 38, 4, "beater")}"
  position.transform(:translate, beam)
}

// The whole cloth is always there, behind a mask that uncovers each row as it's beaten.
fn growing_cloth(plan: Plan, loose: [Float], layout: Layout, clock: Timeline) -> Html {
  var mask = clock.track([clock.rows * cloth.cell])
  var position = clock.track([0, (1 - clock.rows) * cloth.cell])
  for row in 0..clock.rows {
    top = (clock.rows - 1 - row) * cloth.cell
    position.move(row, :step, [0, -top])
    mask.jump_after(row, :beat, [top])
  }

  woven: Html = """
    <clipPath id='woven'><rect x='{-cloth.cell}' y='{mask.last()}'
     width='{(plan.grid.width + 2) * cloth.cell}' height='{clock.rows * cloth.cell}'>
    {mask.animate("y")}</rect></clipPath>
    <g clip-path='url(#woven)'>{cloth.draw(plan, loose)}</g>
    """
  """
    <g transform='translate({layout.left} {layout.fell}) scale({F64(layout.pitch) / F64(cloth.cell)})'>
    {position.transform(:translate, woven)}</g>
    """
}

pub fn draw(plan: Plan, loose: [Float], clock: Timeline) -> Panel {
  layout = Layout.of(plan)
  frames = plan.threading.frame_count()
  resting =
    List.filled_by(frames, frame => layout.threads(plan, frame, back_beam_y, layout.front_beam))
  content: Html = """
    {stroke(resting.join(""), pale_warp, F64(layout.pitch) / 4.0)}
    {trailing_thread(plan.route, layout, clock)}
    {shuttle(plan.route, layout, clock)}
    {List.filled_by(frames, frame => lifted_threads(plan, layout, clock, frame))}
    {List.filled_by(frames, frame => frame_bar(plan, layout, clock, frame))}
    {growing_cloth(plan, loose, layout, clock)}
    {beater(layout, clock)}
    {layout.crossbar(back_beam_y, 18, wood)}
    {layout.crossbar(layout.front_beam, 18, wood)}
    {label(layout.right + 38, layout.beater - 28, "frames")}
    {label((layout.left + layout.right) / 2, layout.front_beam + 28, "you sit here", :middle)}
    """
  Panel {
    title: "From above",
    width: layout.right + side_margin,
    height: layout.front_beam + 42,
    content,
  }
}
