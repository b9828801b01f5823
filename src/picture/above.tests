import ../grid { Grid, parse }
import ../plan { Loom }
import ../samples { Sample }
import ./reading { after, attribute, is_shown, number, value_at }

// Watches each row being woven: which threads are up, where the shuttle goes, and what's uncovered.
fn watch(pattern: Grid, loom: Loom) {
  plan = Plan(pattern, loom)
  layout = Layout.of(plan)
  clock = Timeline { rows: pattern.height(), pace: 1s }
  svg = draw(plan, [], clock).content.xml()
  frames = List.filled_by(plan.threading.frame_count(), frame => after(svg, "id='lifted-{frame}'"))
  (boat, mask) = (after(svg, "id='shuttle'"), after(svg, "id='woven'"))
  for row, cells in pattern.rows {
    tick = row * 100
    var lifted = List.filled(pattern.width, false)
    for frame in frames {
      if not is_shown(frame, clock, tick + 50) { continue }
      for thread in attribute(frame, "d").split('M').list()[1..] {
        lifted[(number(thread.cut(' ').0) - layout.left) / layout.pitch] = true
      }
    }

    expect lifted == cells

    (start, end) = (value_at(boat, clock, tick + 29)[0], value_at(boat, clock, tick + 68)[0])
    expect min(start, end) < layout.left and max(start, end) > layout.right

    rows_left = pattern.height() - row
    expect value_at(mask, clock, tick + 50) == [rows_left * 10]
    expect value_at(mask, clock, tick + 90) == [(rows_left - 1) * 10]
  }
}

test "the animation weaves the grid" (sample: Sample) {
  watch(sample.grid(), Loom { frames: 6, pedals: 63 })
}

test "it does so with two pedals at once, and with none" {
  watch(parse("#.#\n...\n###\n.#."), Loom { frames: 2, pedals: 2 })
}
