// The loom from the weaver's right, so that she sits on the left of the picture.
import markup
import ../plan { Plan }
import ./drawing {
  Panel, bar, dark_wood, dot, faint_ink, frame_badge, frame_color, label, off_white, pale_warp,
  pale_wood, shoe_leather, stroke, warp, weft, wood,
}
import ./timeline { Timeline, Track }

const width = 560
const height = 436

// At rest, the lengthwise threads run level at `warp_y`. They leave the cloth at `fell_x`.
const warp_y = 220
const front_x = 46
const fell_x = 180
const beater_x = 276
const back_x = 516
const pulley_y = 56
const pedal_y = 345
const floor_y = 412

// The cloth is drawn larger than life, with this much room for each row.
const pitch = 14
const rows_in_view = (fell_x - front_x) / pitch

fn woodwork() -> Html {
  posts =
    "M{front_x} {warp_y + 24}V{floor_y}H{back_x}V{warp_y + 14}M450 {floor_y}V{pulley_y - 12}H286"
  """
    {stroke(posts, pale_wood, 12.0)}
    {dot(back_x, warp_y + 13, 12, wood)}
    {stroke("M{back_x} {warp_y}a13 13 0 0 1 13 13V300", warp, 2.0)}
    {dot(back_x - 9, 300, 23, warp)}{dot(back_x - 9, 300, 10, wood)}
    """
}

fn frame_x(plan: Plan, frame: Size) -> Int {
  count = plan.threading.frame_count()
  304 + frame * min(28 * count, 124) / count
}

// Frames at the back rise further, as on a real loom, so that all the lifted threads lie in one
// slope.
fn rise_at(x: Int) -> Int { (x - fell_x) * 3 / 10 }

fn while_up(plan: Plan, clock: Timeline, frame: Size, down: [Int], up: [Int]) -> Track {
  clock.while_pressed(down, up, row => plan.treadling.is_up(row, frame))
}

fn threads(plan: Plan, clock: Timeline, frame: Size) -> Html {
  x = frame_x(plan, frame)
  down = [fell_x, warp_y, x, warp_y, back_x, warp_y]
  up = [fell_x, warp_y, x, warp_y - rise_at(x), back_x, warp_y]
  while_up(plan, clock, frame, down, up).line(warp, 2.0)
}

// The pedal hinges at the back. Pressed, it slopes by `pedal_degrees`, which is about 1 in 8.
const hinge_x = 450
const pedal_degrees = 7

// A cord runs from the frame, over a pulley, to the pedals.
fn cord(plan: Plan, clock: Timeline, frame: Size) -> Html {
  x = frame_x(plan, frame)
  over_pulley: List<Int> = [x, warp_y - 72, x, pulley_y, x + 12, pulley_y, x + 12]
  (down, up) = (over_pulley + [pedal_y], over_pulley + [pedal_y + (hinge_x - x - 12) / 8])
  "{while_up(plan, clock, frame, down, up).line("#b9ab96", 1.0)}{dot(x + 6, pulley_y, 7, wood)}"
}

fn frame_edge(plan: Plan, clock: Timeline, frame: Size) -> Html {
  x = frame_x(plan, frame)
  color = frame_color(frame)

  // Crowded frames differ in height, so that their numbers don't overlap.
  top = if plan.threading.frame_count() > 7 and frame % 2 == 1 { -86 } else { -70 }
  edge: Html = """
    {bar(-3, top, 6, 76 - top, color)}{frame_badge(0, top, frame)}
    {dot(0, 0, 6, color)}{dot(0, 0, 3, "white")}
    """
  position = while_up(plan, clock, frame, [x, warp_y], [x, warp_y - rise_at(x)])
  "<g id='frame-{frame}'>{position.transform(:translate, edge)}</g>"
}

// From here the pedals hide one another, so a single one moves for whichever are pressed.
fn pedal(plan: Plan, clock: Timeline) -> Html {
  tilt = clock.while_pressed([0, hinge_x, pedal_y], [-pedal_degrees, hinge_x, pedal_y], row => {
    plan.treadling.presses[row] != :rest
  })

  plank = "M150 {pedal_y}H{hinge_x}"
  shoe: Html = "<path d='M152 {pedal_y - 4}v-26h18q4 11 20 13t18 13z' fill='{shoe_leather}'/>"
  pressed: Html = "{stroke(plank, wood, 8.0)}{shoe}"
  "{stroke(plank, pale_wood, 8.0)}{tilt.transform(:rotate, pressed)}{dot(hinge_x, pedal_y, 5, dark_wood)}"
}

fn beater(clock: Timeline) -> Html {
  var swing = clock.track([0, beater_x, floor_y])
  for row in 0..clock.rows {
    swing.move(row, :beat, [-26, beater_x, floor_y])
    swing.move(row, :release, [0, beater_x, floor_y])
  }

  arm: Html = """
    {stroke("M{beater_x} {floor_y}V{warp_y + 22}", dark_wood, 7.0)}
    {stroke("M{beater_x} {warp_y + 22}V{warp_y - 56}", faint_ink, 3.0)}
    {bar(beater_x - 7, warp_y - 64, 14, 16, dark_wood)}
    {label(beater_x - 12, warp_y - 62, "beater", :end)}
    """
  swing.transform(:rotate, arm)
}

// The shuttle is seen end on, so it grows as it comes nearer. It leaves its thread for the beater.
fn shuttle(plan: Plan, clock: Timeline) -> Html {
  (x, y) = (beater_x - 20, warp_y - 11)
  var radius = clock.track([0]), laid = clock.track([0]), position = clock.track([x, y])
  var named = clock.track([0])
  for row in 0..clock.rows {
    (first, last) = if plan.route.side_before(row) == :left { (4, 11) } else { (11, 4) }
    radius.move(row, :press, [first])
    radius.move(row, :throw, [last])
    radius.move(row, :beat, [0])
    named.move(row, :press, [1])
    named.move(row, :beat, [0])
    laid.jump_after(row, :press, [1])
    laid.jump_after(row, :beat, [0])
    position.move(row, :beat, [fell_x - pitch / 2, warp_y])
    position.jump_after(row, :release, [x, y])
  }

  """
    <circle cx='{x}' cy='{y}' r='0' fill='{wood}' stroke='{dark_wood}' stroke-width='2'>
    {radius.animate("r")}</circle>
    {laid.fade(position.transform(:translate, dot(0, 0, 4, weft)))}
    {named.fade(label(beater_x - 9, warp_y + 17, "shuttle", :end))}
    """
}

// One lengthwise thread's way over and under the rows, with the first row's middle at 0.
fn winding_path(plan: Plan, frame: Size) -> Text {
  var path = "M{-pitch / 2} 0"
  for row in 0..plan.grid.height() {
    y = if plan.treadling.is_up(row, frame) { -6 } else { 6 }
    path.add("S{row * pitch - 6} {y} {row * pitch} {y}")
  }

  path + "S{plan.grid.height() * pitch - pitch / 2} 0 {plan.grid.height() * pitch} 0"
}

// A cut through the cloth, which shows each row end on, between the two nearest lengthwise threads.
fn cloth_section(plan: Plan, clock: Timeline) -> Html {
  var position = clock.track([fell_x + pitch / 2, warp_y]), roll = clock.track([11])
  for row in 0..clock.rows {
    position.move(row, :beat, [fell_x - pitch / 2 - row * pitch, warp_y])
    if row >= rows_in_view {
      roll.move(row, :beat, [11 + 14 * (row - rows_in_view) / clock.rows])
    }
  }

  ends = List.filled_by(clock.rows, row => "M{row * pitch} 0h0").join("")
  nearest = plan.threading.frame_of.last_items(2)
  section: Html = """
    {bar(-pitch / 2, -2, (clock.rows + 1) * pitch, 4, off_white)}
    {stroke(winding_path(plan, nearest[0]), pale_warp, 2.5)}
    {stroke(ends, weft, 9.0)}
    {stroke(winding_path(plan, nearest[nearest.size - 1]), warp, 2.5)}
    """
  """
    {stroke("M{fell_x} {warp_y}H{front_x}a13 13 0 0 0 -11 19L80 310", warp, 2.0)}
    {dot(front_x, warp_y + 13, 12, wood)}
    <circle cx='88' cy='304' r='{roll.last()}' fill='{weft}' stroke='{warp}' stroke-width='3'>
    {roll.animate("r")}</circle>{dot(88, 304, 10, wood)}
    <clipPath id='section'><rect x='{front_x + 12}' width='{fell_x - front_x - 12}' height='{height}'/></clipPath>
    <g clip-path='url(#section)'>{position.transform(:translate, section)}</g>
    """
}

pub fn draw(plan: Plan, clock: Timeline) -> Panel {
  frames = plan.threading.frame_count()
  content: Html = """
    {woodwork()}
    {List.filled_by(frames, frame => cord(plan, clock, frame))}
    {pedal(plan, clock)}
    {cloth_section(plan, clock)}
    {List.filled_by(frames, frame => threads(plan, clock, frame))}
    {List.filled_by(frames, frame => frame_edge(plan, clock, frame))}
    {shuttle(plan, clock)}
    {beater(clock)}
    {label(122, warp_y + 28, "cloth, cut through", :middle)}
    {label(140, pedal_y + 16, "pedals", :end)}
    """
  Panel { title: "From the side", width, height, content }
}
