import ../grid { parse }
import ../plan { Loom }
import ../samples { noise, two_footed_plan }
import ./reading { after, attribute, elements, is_shown, number, value_at }

test "her feet are on just the pedals of each row, and never cross" {
  plan = Plan(parse(noise(4, 60)), Loom { frames: 4, pedals: each(6, 7, 15) })
  clock = Timeline { rows: 60, pace: 1s }
  svg = draw(plan, clock).content.xml()
  shoes = ["left", "right"].map(side => after(svg, "id='{side}-foot'"))
  for row, press in plan.treadling.presses {
    places = shoes.map(text => value_at(text, clock, row * 100 + 50))
    on_pedals = places.filter(place => place[1] < ties_bottom(plan) + 40)
    expect on_pedals.map(place => place[0]) == press.pedals().map(pedal => pedal_x(plan, pedal))
    expect places[0][0] < places[1][0]
  }
}

test "the pedals that light up bear the numbers of just the frames that the row needs" {
  plan = two_footed_plan(each(0..20))
  clock = Timeline { rows: plan.grid.height(), pace: 1s }
  svg = draw(plan, clock).content.xml()
  planks = List.filled_by(plan.treadling.ties.size, pedal => plank(plan, clock, pedal).xml())
  expect planks.all(text => svg.contains(text))
  for row, cells in plan.grid.rows {
    var pedals = List<Int>(), frames = List<Int>()
    for text in planks {
      if not is_shown(after(text, "<g"), clock, row * 100 + 50) { continue }
      numbers = elements(text, "text").map(element => number(after(element, ">")))
      pedals.push(numbers[0])
      frames.extend(numbers[1..])
    }

    expect pedals == plan.treadling.presses[row].pedals().map(pedal => pedal + 1)
    expect plan.threading.frame_of.map(frame => frames.has(frame + 1)) == cells
  }
}

test "the sequence shows the row being woven on its second line, as the instructions word it" {
  plan = two_footed_plan(each(0..20))
  clock = Timeline { rows: plan.grid.height(), pace: 1s }
  list = after(draw(plan, clock).content.xml(), "clip-path='url(#sequence)'")
  printed = instructions.write(plan, [])
  for row in 0..clock.rows {
    scrolled = value_at(list, clock, row * 100 + 50)[1]
    [line] = elements(list, "text").filter(element => {
      top + line_spacing < number(attribute(element, "y")) + scrolled < top + 2 * line_spacing
    }) else panic("the second line has to hold one row")

    expect printed.contains(" {row + 1}: {after(line, ">Row {row + 1}: ")}, lifting")
  }
}
