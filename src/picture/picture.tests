import ../floats { Stretch }
import ../grid { parse }
import ../plan { Loom }
import ../samples { Sample, Towel, roomy_loom, two_footed_plan, waffle }
import ./reading { after, attribute, elements, number, told_to_wrap }

test "every tag is closed in order" (sample: Sample) {
  pattern = sample.grid()
  svg = draw(Plan(pattern, roomy_loom), floats.find(pattern, 2), 1s)
  var open = List<Text>()
  for piece in svg.split('<').list()[1..] {
    tag = piece.cut('>').0
    if tag.strip_prefix("/") is some(name) {
      expect open.pop() == name
    } else if not tag.ends_with("/") {
      open.push(tag.cut(' ').0)
    }
  }

  expect svg.starts_with("<svg ") and open == []
}

test "the picture holds all three views, at her pace" {
  plan = two_footed_plan(0)
  clock = Timeline { rows: plan.grid.height(), pace: 7s }
  loose = floats.find(plan.grid, 2)
  svg = draw(plan, loose, 7s)
  for view in [above.draw(plan, loose, clock), side.draw(plan, clock), pedals.draw(plan, clock)] {
    expect svg.contains(view.content.xml())
  }
}

// Reads an outline's place in cells, and its face from its dashes. It's longer along its thread.
fn read_flag(rect: Str, rows: Int) -> Float {
  [x, y, width, height] =
    ["x", "y", "width", "height"].map(name => number(attribute(rect, name))) else panic("bad flag")
  across = Stretch { start: x / 10, end: (x + width).ceil_div(10) }
  along = Stretch { start: rows - (y + height).ceil_div(10), end: rows - y / 10 }
  is_on_front = attribute(rect, "stroke-dasharray") == "none"
  if height > width {
    expect across.end == across.start + 1
    Float { direction: :lengthwise, thread: across.start, stretch: along, is_on_front }
  } else {
    expect along.end == along.start + 1
    Float { direction: :crosswise, thread: along.start, stretch: across, is_on_front }
  }
}

test "the cloth's flags are just the loose stretches, and the legend counts them" (sample: Sample) {
  pattern = sample.grid()
  loose = floats.find(pattern, each(1, 3))
  svg = draw(Plan(pattern, roomy_loom), loose, 1s)
  flags = elements(
    after(svg, "clip-path='url(#woven)'").cut_text("From the side").0,
    "rect class='float'",
  )
  expect flags.map(rect => read_flag(rect, pattern.height())) == loose
  expect svg.contains("on the front: {loose.count(float => float.is_on_front)}<")
  expect svg.contains("on the back: {loose.count(float => not float.is_on_front)}<")
}

test "the rings are on just the turns that she's told to wrap, and the legend counts them" (
  sample: Sample,
) {
  plan = Plan(sample.grid(), roomy_loom)
  (width, height) = (plan.grid.width * 10, plan.grid.height() * 10)
  var turns = List<(Int, Int)>()
  for row, wrap in told_to_wrap(plan) {
    if wrap is some(edge) {
      turns.push((if edge == "left" { -5 } else { width + 5 }, height - row * 10))
    }
  }

  svg = draw(plan, [], 1s)
  (woven, some(rest)) =
    after(svg, "clip-path='url(#woven)'").cut_text("From the side") else panic("no side view")
  rings = elements(woven, "circle class='wrap'")
  expect rings.map(ring => (number(attribute(ring, "cx")), number(attribute(ring, "cy")))) == turns

  key = after(rest, "on the back: ")
  expect key.contains("wrap") == (turns.size > 0)
  if turns.is_empty() { return }
  expect key.contains("<circle class='wrap'")
    and key.contains(">turns to wrap by hand: {turns.size}<")
}

// What each row of the list beside the pedals says.
fn listed_rows(svg: Str) -> List<Text> {
  elements(svg, "text").map(text => after(text, ">")).filter(words => words.starts_with("Row "))
}

test "the views weave the swatch, with the pedals and wraps of the cloth written out" (
  towel: Towel,
) {
  (plan, full) = (Plan(towel.cloth(), roomy_loom), Plan(towel.written_out(), roomy_loom))
  (swatch, svg) = (plan.swatch(), draw(plan, [], 1s))
  clock = Timeline { rows: swatch.grid.height(), pace: 1s }
  for view in [
    above.draw(swatch, [], clock),
    side.draw(swatch, clock),
    pedals.draw(swatch, clock),
  ] {
    expect svg.contains(view.content.xml())
  }

  in_full = pedals.draw(full, Timeline { rows: full.grid.height(), pace: 1s }).content.xml()
  expect listed_rows(svg) == listed_rows(in_full)[..clock.rows]
  expect swatch.route.start == full.route.start
  expect svg.contains("swatch") == (swatch.grid.rows != full.grid.rows)
}

test "the swatch starts from the cloth's side, even if the other would suit it better" {
  pattern = parse("##\n##\n#.\n..\n.#\n##\n#.\n..\n#.\n##\n.#\n..")
  loom = Loom { frames: 2, pedals: 3 }
  expect Plan(pattern.resized(2, 29), loom).route.start == :left

  plan = Plan(pattern.resized(2, 101), loom)
  svg = draw(plan, [], 1s)
  expect plan.route.start == :right and svg.contains("2 threads by 29 rows")
  expect attribute(after(svg, "</defs>"), "d").starts_with("M20 285H0")
}

// The cells that a loose stretch covers, as a thread and a row.
fn cells_under(float: Float) -> List<(Int, Int)> {
  List.filled_by(float.stretch.end - float.stretch.start, step => {
    at = float.stretch.start + step
    if float.direction == :lengthwise { (float.thread, at) } else { (at, float.thread) }
  })
}

test "the flags cover just the parts of the cloth's loose stretches that are in the swatch" (
  towel: Towel,
) {
  plan = Plan(towel.cloth(), roomy_loom)
  (loose, swatch) = (floats.find(plan.grid, 3), plan.swatch().grid)
  var expected = List<(Text, List<(Int, Int)>)>()
  for float in loose {
    cells = cells_under(float)
      .filter(((thread, row)) => { thread < swatch.width and row < swatch.height() })

    if not cells.is_empty() { expected.push((instructions.describe(float), cells)) }
  }

  woven = after(draw(plan, loose, 1s), "clip-path='url(#woven)'").cut_text("From the side").0
  expect expected == elements(woven, "rect class='float'").map(rect => {
    (copy after(rect, "<title>").cut('<').0, cells_under(read_flag(rect, swatch.height())))
  })
}

test "the subtitle and the legend tell of the whole towel, and the note of its swatch" {
  towel = parse(waffle).resized(433, 721)
  svg = draw(Plan(towel, Loom { frames: 5, pedals: 7 }), floats.find(towel, 4), 1s)
  expect svg.contains(">433 lengthwise threads and 721 rows, on 5 frames and 5 pedals<")
  expect svg.contains(">This is a swatch of 25 threads by 25 rows, ")
  expect svg.contains("on the front: 19584<") and svg.contains("on the back: 19188<")
  expect svg.contains("turns to wrap by hand: 360<")
  expect svg.count("<circle class='wrap'") == 12 + 1  // The legend has one too.
  expect svg.size < 200_000
}

test "the note gives the swatch's size without commas" {
  (pattern, threads, rows, size) =
    each(("#", 1, 99, "1 thread by 25 rows"), ("#.".repeat(300), 4000, 1, "1600 threads by 1 row"))
  plan = Plan(parse(pattern).resized(threads, rows), Loom { frames: 2, pedals: 1 })
  expect draw(plan, [], 1s).contains("a swatch of {size},")
}
