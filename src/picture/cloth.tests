import ../floats
import ../grid { parse }
import ../plan { Loom }
import ../samples { Sample, roomy_loom, two_footed_plan }
import ./reading { after, attribute, number, told_from_left }

// Returns the cells that a path's strokes pass through, as a column and a line from the top.
fn covered(path: Str) -> Set<(Int, Int)> {
  var cells = Set<(Int, Int)>()
  for piece in path.split('M').list()[1..] {
    [x, y, length] =
      piece.replace("v", " ").replace("h", " ").words().map(number) else panic("bad stroke")
    for along in 0..=length {
      cells.add(
        if piece.has('v') { (x / 10, (y + along) / 10) } else { ((x + along) / 10, y / 10) }
      )
    }
  }

  cells
}

// The crosswise thread crosses each row the way that she's told to, and turns outside the cloth.
fn follow_weft(plan: Plan, svg: Str) {
  (width, height) = (plan.grid.width * 10, plan.grid.height() * 10)
  from_left = told_from_left(plan)
  pieces = attribute(after(svg, "</defs>"), "d").split('a').list()
  expect pieces.size == from_left.size
  for row, piece in pieces {
    (lead, end) = piece.cut('H')
    expect end == "{if from_left[row] { width } else { 0 }}"

    // An arc that goes up the page clockwise, with a sweep of 1, bulges to the left.
    expect lead == match (row, from_left[row]) {
      (0, true) => "M0 {height - 5}"
      (0, false) => "M{width} {height - 5}"
      (_, true) => "5 5 0 0 1 0 -10"
      (_, false) => "5 5 0 0 0 0 -10"
    }
  }
}

fn inspect(plan: Plan) {
  svg = draw(plan, []).xml()
  var over = Set<(Int, Int)>(), under = Set<(Int, Int)>()
  for line, cells in plan.grid.rows.reversed() {
    for column, is_over in cells {
      if is_over { over.add((column, line)) } else { under.add((column, line)) }
    }
  }

  expect covered(attribute(after(svg, "id='warp-on-top'"), "d")) == over
  expect covered(attribute(after(svg, "id='weft-on-top'"), "d")) == under
  follow_weft(plan, svg)
}

test "the drawn cloth matches the grid cell for cell" (sample: Sample) {
  inspect(Plan(sample.grid(), roomy_loom))
}

test "it does so when rows take both feet" { inspect(two_footed_plan(each(0..20))) }

test "each loose stretch is outlined where it lies, and dotted if it's on the back" {
  pattern = parse(".#.#\n##.#\n.##.\n#.#.\n.###\n")
  svg = draw(Plan(pattern, Loom { frames: 4, pedals: 6 }), floats.find(pattern, 2)).xml()
  flags = svg.split_text("class='float'").list()[1..].map(rest => {
    ["x", "y", "width", "height", "stroke-dasharray"].map(name => attribute(rest, name)).join(",")
  })

  expect flags == ["11,1,8,28,none", "21,21,8,28,none", "11,41,28,8,1.5 3"]
}
