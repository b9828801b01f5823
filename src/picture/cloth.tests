import ../floats
import ../grid { parse }
import ../plan { Loom }
import ../samples { Sample, two_footed_plan }
import ./reading { after, attribute, number }

// Returns the cells that a path's strokes pass through, as a column and a line from the top.
fn covered(path: Str) -> Set<(Int, Int)> {
  var cells = Set<(Int, Int)>()
  for piece in path.split('M').list()[1..] {
    [x, y, length] =
      piece.replace("v", " ").replace("h", " ").words().map(number) else panic("bad stroke")
    for along in 0..=length {
      cells.add(
        if piece.has('v') { (x / 10, (y + along) / 10) } else { ((x + along) / 10, y / 10) }
      )
    }
  }

  cells
}

fn inspect(plan: Plan) {
  svg = draw(plan, []).xml()
  var over = Set<(Int, Int)>(), under = Set<(Int, Int)>()
  for line, cells in plan.grid.rows.reversed() {
    for column, is_over in cells {
      if is_over { over.add((column, line)) } else { under.add((column, line)) }
    }
  }

  expect covered(attribute(after(svg, "id='warp-on-top'"), "d")) == over
  expect covered(attribute(after(svg, "id='weft-on-top'"), "d")) == under
}

test "the drawn cloth matches the grid cell for cell" (sample: Sample) {
  inspect(Plan(sample.grid(), Loom { frames: 6, pedals: 63 }))
}

test "it does so when rows take both feet" { inspect(two_footed_plan(each(0..20))) }

test "each loose stretch is outlined where it lies, and dotted if it's on the back" {
  pattern = parse(".#.#\n##.#\n.##.\n#.#.\n.###\n")
  svg = draw(Plan(pattern, Loom { frames: 4, pedals: 6 }), floats.find(pattern, 2)).xml()
  flags = svg.split_text("class='float'").list()[1..].map(rest => {
    ["x", "y", "width", "height", "stroke-dasharray"].map(name => attribute(rest, name)).join(",")
  })

  expect flags == ["11,1,8,28,none", "21,21,8,28,none", "11,41,28,8,1.5 3"]
}
