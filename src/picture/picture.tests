import ../floats { Stretch }
import ../plan { Loom }
import ../samples { Sample, two_footed_plan }
import ./reading { after, attribute, elements, number, told_to_wrap }

test "every tag is closed in order" (sample: Sample) {
  pattern = sample.grid()
  svg = draw(Plan(pattern, Loom { frames: 6, pedals: 63 }), floats.find(pattern, 2), 1s)
  var open = List<Text>()
  for piece in svg.split('<').list()[1..] {
    tag = piece.cut('>').0
    if tag.strip_prefix("/") is some(name) {
      expect open.pop() == name
    } else if not tag.ends_with("/") {
      open.push(tag.cut(' ').0)
    }
  }

  expect svg.starts_with("<svg ") and open == []
}

test "the picture holds all three views, at her pace" {
  plan = two_footed_plan(0)
  clock = Timeline { rows: plan.grid.height(), pace: 7s }
  loose = floats.find(plan.grid, 2)
  svg = draw(plan, loose, 7s)
  for view in [above.draw(plan, loose, clock), side.draw(plan, clock), pedals.draw(plan, clock)] {
    expect svg.contains(view.content.xml())
  }
}

// Reads an outline's place in cells, and its face from its dashes. It's longer along its thread.
fn read_flag(rect: Str, rows: Int) -> Float {
  [x, y, width, height] =
    ["x", "y", "width", "height"].map(name => number(attribute(rect, name))) else panic("bad flag")
  across = Stretch { start: x / 10, end: (x + width).ceil_div(10) }
  along = Stretch { start: rows - (y + height).ceil_div(10), end: rows - y / 10 }
  is_on_front = attribute(rect, "stroke-dasharray") == "none"
  if height > width {
    expect across.end == across.start + 1
    Float { direction: :lengthwise, thread: across.start, stretch: along, is_on_front }
  } else {
    expect along.end == along.start + 1
    Float { direction: :crosswise, thread: along.start, stretch: across, is_on_front }
  }
}

test "the cloth's flags are just the loose stretches, and the legend counts them" (sample: Sample) {
  pattern = sample.grid()
  loose = floats.find(pattern, each(1, 3))
  svg = draw(Plan(pattern, Loom { frames: 6, pedals: 63 }), loose, 1s)
  flags = elements(
    after(svg, "clip-path='url(#woven)'").cut_text("From the side").0,
    "rect class='float'",
  )
  expect flags.map(rect => read_flag(rect, pattern.height())) == loose
  expect svg.contains("on the front: {loose.count(float => float.is_on_front)}<")
  expect svg.contains("on the back: {loose.count(float => not float.is_on_front)}<")
}

test "the rings are on just the turns that she's told to wrap, and the legend counts them" (
  sample: Sample,
) {
  plan = Plan(sample.grid(), Loom { frames: 6, pedals: 63 })
  (width, height) = (plan.grid.width * 10, plan.grid.height() * 10)
  var turns = List<(Int, Int)>()
  for row, wrap in told_to_wrap(plan) {
    if wrap is some(edge) {
      turns.push((if edge == "left" { -5 } else { width + 5 }, height - row * 10))
    }
  }

  svg = draw(plan, [], 1s)
  (woven, some(rest)) =
    after(svg, "clip-path='url(#woven)'").cut_text("From the side") else panic("no side view")
  rings = elements(woven, "circle class='wrap'")
  expect rings.map(ring => (number(attribute(ring, "cx")), number(attribute(ring, "cy")))) == turns

  key = after(rest, "on the back: ")
  expect key.contains("wrap") == (turns.size > 0)
  if turns.is_empty() { return }
  expect key.contains("<circle class='wrap'")
    and key.contains(">turns to wrap by hand: {turns.size}<")
}
