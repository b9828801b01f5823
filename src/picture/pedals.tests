import ../grid { parse }
import ../plan { Loom }
import ../samples { noise, two_footed_plan }
import ./reading { after, attribute, elements, is_shown, number, told_to_wrap, value_at }

test "her feet are on just the pedals of each row, and never cross" {
  plan = Plan(parse(noise(4, 60)), Loom { frames: 4, pedals: each(6, 7, 15) })
  clock = Timeline { rows: 60, pace: 1s }
  svg = draw(plan, clock).content.xml()
  shoes = ["left", "right"].map(side => after(svg, "id='{side}-foot'"))
  for row, press in plan.treadling.presses {
    places = shoes.map(text => value_at(text, clock, row * 100 + 50))
    on_pedals = places.filter(place => place[1] < ties_bottom(plan) + 40)
    expect on_pedals.map(place => place[0]) == press.pedals().map(pedal => pedal_x(plan, pedal))
    expect places[0][0] < places[1][0]
  }
}

test "the pedals that light up bear the numbers of just the frames that the row needs" {
  plan = two_footed_plan(each(0..20))
  clock = Timeline { rows: plan.grid.height(), pace: 1s }
  svg = draw(plan, clock).content.xml()
  planks = List.filled_by(plan.treadling.ties.size, pedal => plank(plan, clock, pedal).xml())
  expect planks.all(text => svg.contains(text))
  for row, cells in plan.grid.rows {
    var pedals = List<Int>(), frames = List<Int>()
    for text in planks {
      if not is_shown(after(text, "<g"), clock, row * 100 + 50) { continue }
      numbers = elements(text, "text").map(element => number(after(element, ">")))
      pedals.push(numbers[0])
      frames.extend(numbers[1..])
    }

    expect pedals == plan.treadling.presses[row].pedals().map(pedal => pedal + 1)
    expect plan.threading.frame_of.map(frame => frames.has(frame + 1)) == cells
  }
}

test "the sequence shows the row being woven on its second line, as the instructions word it" {
  plan = two_footed_plan(each(0..20))
  clock = Timeline { rows: plan.grid.height(), pace: 1s }
  list = after(draw(plan, clock).content.xml(), "clip-path='url(#sequence)'")
  (printed, wraps) = (instructions.write(plan, []), told_to_wrap(plan))
  for row in 0..clock.rows {
    scrolled = value_at(list, clock, row * 100 + 50)[1]
    [line] = elements(list, "text").filter(element => {
      top + line_spacing < number(attribute(element, "y")) + scrolled < top + 2 * line_spacing
    }) else panic("the second line has to hold one row")

    words = after(line, ">Row {row + 1}: ")
    (pressed, wrap) = words.cut_text("; first wrap the ")
    expect printed.contains(" {row + 1}: {pressed}, lifting")
    expect wrap == wraps[row].map(edge => "{edge} edge")
  }
}

// At least a letter's width in Helvetica and Arial, in thousandths of the font's size.
table breadth(letter: Char) -> Int {
  ' ' or ':' or ';' or 'f' or 'i' or 'l' or 'r' or 't' => 333
  'R' or 'w' => 722
  else       => 556
}

test "no line of the sequence is cut off" {
  // In the tall cloths, rows of up to four digits take both feet, and some have to be wrapped.
  (pattern, pedals) = each(("#", 1), ("#\n#", 1), (noise(4, 1200), 6), (noise(5, 120), 14))
  plan = Plan(parse(pattern), Loom { frames: 5, pedals }, effort: 0)
  panel = draw(plan, Timeline { rows: plan.grid.height(), pace: 1s })
  window = after(panel.content.xml(), "<clipPath id='sequence'>")
  left = number(attribute(window, "x"))
  right = left + number(attribute(window, "width"))
  expect right <= panel.width
  for line in elements(window, "text") {
    start = number(attribute(line, "x"))
    length = (after(line, ">").char_list().sum(breadth) * 13).ceil_div(1000)
    expect left <= start and start + length <= right
  }
}
