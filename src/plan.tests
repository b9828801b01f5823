import random
import ./grid { parse }
import ./samples { Sample, Towel, roomy_loom, twill }

// Works the loom by the plan, without looking at its grid.
fn Plan.weave(self) -> List<List<Bool>> {
  List.filled_by(@treadling.presses.size, row => {
    @threading.frame_of.map(frame => @treadling.is_up(row, frame))
  })
}

test "a twill has a pedal for each row" {
  plan = Plan(parse(twill), Loom { frames: 4, pedals: 4 })
  expect plan.treadling.presses == [:one(1), :one(2), :one(0), :one(3)]
  expect plan.treadling.ties[1] == [true, true, false, false]
}

test "a pattern with too many different columns is refused with their number" {
  expect Plan(parse(twill), Loom { frames: 2, pedals: 6 }) fails TooFewFrames { needed: 4 }
}

test "a row that lifts nothing takes no pedal" {
  expect Plan(parse("#\n."), Loom { frames: 1, pedals: 1 }).treadling.presses == [:rest, :one(0)]
}

test "with a pedal for each kind of row, no row takes two" (sample: Sample) {
  pattern = sample.grid()
  kinds = Set.of(pattern.rows.filter(cells => cells.has(true))).size
  plan = Plan(pattern, Loom { frames: 6, pedals: kinds })
  expect plan.weave() == pattern.rows
  expect not plan.treadling.presses.any(press => press is :two(_, _))
}

test "two pedals at once make up for a missing one" {
  pattern = parse("##\n.#\n#.")
  plan = Plan(pattern, Loom { frames: 2, pedals: 2 })
  expect plan.treadling.presses == [:one(0), :one(1), :two(0, 1)]
  expect plan.weave() == pattern.rows
}

test "the number of pedals in a refusal is enough, and one fewer isn't" {
  var rng = random.new(u64(each(0..40)))
  rows = List.filled_by(6 + rng.below(12), _ => List.filled_by(5, _ => rng.below(2) == 0))
  pattern = Grid.of_rows(rows) else panic("the rows have one width")
  _ = Plan(pattern, Loom { frames: 5, pedals: 1 }) catch tie_up.NoTieUp(needed) {
    expect needed.at_least == needed.enough
    expect Plan(pattern, Loom { frames: 5, pedals: needed.enough }).weave() == rows
    expect Plan(pattern, Loom { frames: 5, pedals: needed.enough - 1 }) fails tie_up.NoTieUp { .. }
    return
  }

  panic("one pedal can't make different rows")
}

// Six threads of a twill, with three of them on top.
fn twill_row(shift: Int) -> List<Bool> { List.filled_by(6, thread => (thread + shift) % 6 < 3) }

test "two twills side by side take twelve pedals, and her other two spare a row each" {
  rows = List.filled_by(36, row => twill_row(row / 6) + twill_row(row % 6))
  pattern = Grid.of_rows(rows) else panic("the rows have one width")
  plan = Plan(pattern, Loom { frames: 12, pedals: 14 }, effort: 0)
  expect plan.weave() == rows
  expect plan.treadling.presses.count(press => press is :two(_, _)) == 34
}

test "a swatch weaves the cloth's bottom left corner, and has the cloth's edges" (towel: Towel) {
  swatch = Plan(towel.cloth(), roomy_loom).swatch()
  (cloth, width) = (towel.written_out(), swatch.grid.width)
  corner = cloth.rows[..swatch.grid.height()]
  expect swatch.grid.rows == corner.map(cells => copy cells[..width])
  expect swatch.weave() == swatch.grid.rows
  expect swatch.grid.column(width - 1) == corner.map(cells => cells[cloth.width - 1])
  expect swatch.grid.rows.last() == cloth.rows.last().map(cells => copy cells[..width])
}
