import ../grid { parse }
import ../plan { Loom }
import ../samples { Sample, noise, roomy_loom, twill, two_footed_plan }
import ./timeline { Phase }
import ./reading {
  after, animations_of, attribute, elements, motion_at, number, points_at, told_from_left, value_at,
}

// While the shuttle crosses, a thread and its frame are up, and their cord is pulled down, just if
// the thread is on top. Between rows, they're all at rest.
fn watch_frames(plan: Plan, svg: Str, clock: Timeline) {
  count = plan.threading.frame_count()
  lines = elements(svg, "polyline")
  expect lines.size == 2 * count
  for thread, frame in plan.threading.frame_of {
    group = after(svg, "id='frame-{frame}'").cut_text("</g>").0
    expect group.contains(">{frame + 1}</text>")
    for row, is_over in plan.grid.column(thread) {
      for (tick, is_up) in [(row * 100 + 6, false), (row * 100 + 50, is_over)] {
        eye = copy points_at(lines[count + frame], clock, tick)[2..4]
        expect (eye[1] < warp_y) == is_up
        expect if group.contains("<animate") {
          value_at(group, clock, tick) == eye
        } else {
          not is_up
        }

        expect (points_at(lines[frame], clock, tick)[7] > pedal_y) == is_up
      }
    }
  }
}

// The pedal is down for any row that lifts something, and the shuttle nears when it's from her
// left.
fn watch_weaver(plan: Plan, svg: Str, clock: Timeline) {
  plank = after(svg, "<g transform='rotate(0 {hinge_x} {pedal_y})'>").cut_text("<path").0
  boat = after(svg, " r='0' ")
  from_left = told_from_left(plan)
  for row, cells in plan.grid.rows {
    is_down = plank.contains("<animate") and value_at(plank, clock, row * 100 + 50)[0] < 0
    expect is_down == cells.has(true)

    (before, later) = (value_at(boat, clock, row * 100 + 29), value_at(boat, clock, row * 100 + 68))
    expect min(before[0], later[0]) > 0 and (before[0] < later[0]) == from_left[row]
  }
}

// The cut shows the two threads on her right, and each row joins it as it's beaten.
fn watch_cloth(plan: Plan, svg: Str, clock: Timeline) {
  section = after(svg, "clip-path='url(#section)'")
  [far, ends, near, ..] =
    section.split_text("<path").list()[1..].map(rest => attribute(rest, "d")) else panic("no cut")
  expect ends.count("M") == clock.rows
  for (path, thread) in [(far, max(plan.grid.width - 2, 0)), (near, plan.grid.width - 1)] {
    is_over =
      path.split('S').list()[1..clock.rows + 1].map(curve => curve.words().map(number)[3] < 0)
    expect is_over == plan.grid.column(thread)
  }

  for row in 0..clock.rows {
    expect value_at(section, clock, row * 100 + 50)[0] + row * pitch > fell_x
    expect fell_x - pitch < value_at(section, clock, row * 100 + 90)[0] + row * pitch < fell_x
  }
}

// The beater's label moves just as it does, and the shuttle's comes and goes with the shuttle.
fn watch_labels(svg: Str, clock: Timeline) {
  expect animations_of(svg, ">beater<") == animations_of(svg, "d='M{beater_x} {floor_y}V")

  [fading] = animations_of(svg, ">shuttle<") else panic("the shuttle's label has to fade")
  boat = after(svg, " r='0' ")
  for row in 0..clock.rows {
    for phase in Phase.all {
      (from, to) = motion_at(boat, clock, row * 100 + phase.end)
      expect motion_at(fading, clock, row * 100 + phase.end) == ([from[0].sign()], [to[0].sign()])
    }
  }
}

fn watch(plan: Plan) {
  clock = Timeline { rows: plan.grid.height(), pace: 1s }
  svg = draw(plan, clock).content.xml()
  watch_frames(plan, svg, clock)
  watch_weaver(plan, svg, clock)
  watch_cloth(plan, svg, clock)
  watch_labels(svg, clock)
}

test "the side view weaves the grid" (sample: Sample) {
  set_time_limit(120s)
  watch(Plan(sample.grid(), roomy_loom))
}

test "it does so with two pedals at once, and with none" { watch(two_footed_plan(each(0..20))) }

test "it does so with crowded frames" {
  watch(Plan(parse(noise(12, 9)), Loom { frames: 12, pedals: 9 }))
}

test "in the cut, a thread passes above the rows where it's on top" {
  plan = Plan(parse(".\n#"), Loom { frames: 1, pedals: 1 })
  expect winding_path(plan, 0) == "M-7 0S-6 -6 0 -6S8 6 14 6S21 0 28 0"
}

test "the labels of the beater and the shuttle move" {
  plan = Plan(parse(twill), Loom { frames: 4, pedals: 6 })
  svg = draw(plan, Timeline { rows: 4, pace: 1s }).content.xml()
  expect animations_of(svg, each(">beater<", ">shuttle<")) != []
}
