import ../grid { parse }
import ../plan { Loom }
import ../samples { Sample, roomy_loom, two_footed_plan }
import ./reading {
  after, animations_of, attribute, elements, is_shown, motion_at, number, told_from_left, value_at,
}

// Returns, for each thread, whether one of these groups is visible and has a stroke on it.
fn threads_shown(groups: [Text], layout: Layout, clock: Timeline, tick: Int) -> List<Bool> {
  var shown = List.filled((layout.right - layout.left) / layout.pitch, false)
  for group in groups {
    if not is_shown(group, clock, tick) { continue }
    for thread in attribute(group, "d").split('M').list()[1..] {
      shown[(number(thread.cut(' ').0) - layout.left) / layout.pitch] = true
    }
  }

  shown
}

// A cloth of one row never moves.
fn wound(cloth_group: Str, clock: Timeline, tick: Int) -> Int {
  if clock.rows == 1 { 0 } else { value_at(cloth_group, clock, tick)[1] }
}

// Watches each row being woven: which threads are up, where the shuttle goes, and what's uncovered.
fn watch(plan: Plan) {
  pattern = plan.grid
  layout = Layout.of(plan)
  clock = Timeline { rows: pattern.height(), pace: 1s }
  svg = draw(plan, [], clock).content.xml()
  frames = List.filled_by(plan.threading.frame_count(), frame => after(svg, "id='lifted-{frame}'"))
  bars = List.filled_by(frames.size, frame => {
    bar = frame_bar(plan, layout, clock, frame).xml()
    expect svg.contains(bar) and bar.contains(">{frame + 1}</text>")
    after(bar, "<g")
  })

  winding = after(svg, "scale(")
  (boat, mask) = (after(svg, "id='shuttle'"), after(svg, "id='woven'"))
  from_left = told_from_left(plan)
  for row, cells in pattern.rows {
    tick = row * 100
    expect threads_shown(frames, layout, clock, tick + 50) == cells
    expect threads_shown(bars, layout, clock, tick + 50) == cells

    (start, end) = (value_at(boat, clock, tick + 29)[0], value_at(boat, clock, tick + 68)[0])
    expect min(start, end) < layout.left and max(start, end) > layout.right
    expect (start < end) == from_left[row]

    rows_left = pattern.height() - row
    expect value_at(mask, clock, tick + 50) == [rows_left * 10]
    expect value_at(mask, clock, tick + 90) == [(rows_left - 1) * 10]
    expect value_at(mask, clock, tick + 90)[0] + wound(winding, clock, tick + 90) == 0
  }
}

test "the animation weaves the grid" (sample: Sample) { watch(Plan(sample.grid(), roomy_loom)) }

test "it does so with two pedals at once, and with none" {
  watch(Plan(parse("#.#\n...\n###\n.#."), Loom { frames: 2, pedals: 2 }))
}

test "it does so on any loom with no pedal to spare" { watch(two_footed_plan(each(0..20))) }

// The twill starts from the right, and the basket weave from the left.
const wide_twill = "#..##..#\n..##..##\n.##..##.\n##..##..\n"
const basket = "..##\n..##\n##..\n##..\n"

test "the trailing thread runs from the edge where the last row ended to the shuttle" {
  plan = Plan(parse(each(wide_twill, basket)), Loom { frames: 4, pedals: 6 })
  (layout, clock) = (Layout.of(plan), Timeline { rows: 4, pace: 1s })
  svg = draw(plan, [], clock).content.xml()
  (thread, boat) = (after(svg, "<polyline"), after(svg, "id='shuttle'"))
  for row, is_from_left in told_from_left(plan) {
    (behind, ahead) = if is_from_left {
      (layout.left, layout.right)
    } else {
      (layout.right, layout.left)
    }

    // These are as the row begins, before the throw, after it and after the beat.
    for (tick, edge) in [(1, behind), (29, behind), (68, behind), (90, ahead)] {
      now = row * 100 + tick
      points = motion_at(thread, clock, now).0
      expect points[0] == edge and points[2] == edge
      expect layout.fell < points[1] < layout.fell + 2 * layout.pitch
      expect points.last_items(2) == value_at(boat, clock, now)
    }

    // The beat lays it across the cloth.
    slot = layout.fell + layout.pitch / 2
    expect motion_at(thread, clock, row * 100 + 75).1[2..6] == [behind, slot, ahead, slot]
  }
}

test "the beater reaches the cloth only once the shuttle is across" {
  plan = Plan(parse(".#.#.\n#.#.#\n.#.#.\n#.#.#\n"), Loom { frames: 4, pedals: 6 })
  (layout, clock) = (Layout.of(plan), Timeline { rows: 4, pace: 1s })
  svg = draw(plan, [], clock).content.xml()
  (beam, boat) = (beater(layout, clock).xml(), after(svg, "id='shuttle'"))
  expect svg.contains(beam)
  for row in 0..clock.rows {
    across = value_at(boat, clock, row * 100 + 100)
    var has_beaten = false
    for tick in row * 100 + 1..=row * 100 + 100 {
      (from, to) = motion_at(beam, clock, tick)
      if motion_at(boat, clock, tick) != (across, across) {
        expect from == to and to[1] < layout.lane
      }

      if to[1] + 5 >= layout.fell { has_beaten = true }
    }

    expect has_beaten
  }
}

test "the beater's label stays beside it" {
  plan = Plan(parse(basket), Loom { frames: 4, pedals: 6 })
  svg = draw(plan, [], Timeline { rows: 4, pace: 1s }).content.xml()
  beam = Layout.of(plan).crossbar(0, 10, dark_wood).xml()
  expect animations_of(svg, ">beater<") != []
  expect animations_of(svg, ">beater<") == animations_of(svg, beam)

  words =
    elements(svg, "text").first_where(text => text.ends_with(">beater")) else panic("no label")
  expect 0 <= number(attribute(words, "y")) - number(attribute(beam, "y")) <= 10
}
