import ../grid { parse }
import ../plan { Loom }
import ../samples { noise }
import ./reading { after, value_at }

test "her feet are on just the pedals of each row, and never cross" {
  plan = Plan(parse(noise(4, 60)), Loom { frames: 4, pedals: each(6, 7, 15) })
  clock = Timeline { rows: 60, pace: 1s }
  svg = draw(plan, clock).content.xml()
  shoes = ["left", "right"].map(side => after(svg, "id='{side}-foot'"))
  for row, press in plan.treadling.presses {
    places = shoes.map(text => value_at(text, clock, row * 100 + 50))
    on_pedals = places.filter(place => place[1] < ties_bottom(plan) + 40)
    expect on_pedals.map(place => place[0]) == press.pedals().map(pedal => pedal_x(plan, pedal))
    expect places[0][0] < places[1][0]
  }
}
