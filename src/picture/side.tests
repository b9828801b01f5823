import ../grid { parse }
import ../plan { Loom }
import ../samples { Sample }
import ./reading { after, value_at }

test "a thread's frame is up while the shuttle crosses just if the thread is on top" (
  sample: Sample,
) {
  pattern = sample.grid()
  plan = Plan(pattern, Loom { frames: 6, pedals: 63 })
  clock = Timeline { rows: pattern.height(), pace: 1s }
  svg = draw(plan, clock).content.xml()
  for thread, frame in plan.threading.frame_of {
    group = after(svg, "id='frame-{frame}'").cut_text("</g>").0
    is_up = List.filled_by(clock.rows, row => {
      group.contains("<animate") and value_at(group, clock, row * 100 + 50)[1] < warp_y
    })

    expect is_up == pattern.column(thread)
  }
}

test "in the cut, a thread passes above the rows where it's on top" {
  plan = Plan(parse(".\n#"), Loom { frames: 1, pedals: 1 })
  expect winding_path(plan, 0) == "M-7 0S-6 -6 0 -6S8 6 14 6S21 0 28 0"
}
