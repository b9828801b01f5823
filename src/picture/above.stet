// The loom from above, with the weaver at the bottom.
import ../floats { Float }
import ../plan { Plan }
import ./cloth
import ./drawing { Panel }

pub fn draw(plan: Plan, loose: [Float]) -> Panel {
  Panel {
    title: "From above",
    width: max(plan.grid.width * cloth.cell + 40, 900),
    height: plan.grid.height() * cloth.cell + 70,
    content: "<g transform='translate(20 50)'>{cloth.draw(plan, loose)}</g>",
  }
}
