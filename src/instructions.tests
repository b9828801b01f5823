import ./grid { parse }
import ./plan { Loom }
import ./samples { Sample, noise }

fn numbers_in(text: Str) -> List<Int> { text.words().filter_map(word => word.to_int()) }

// Does what a weaver would with the printed page, knowing nothing of the plan behind it.
fn follow(page: Str, loom: Loom) -> List<List<Bool>> {
  sections = page.split_text("\n\n").list()
  frames = sections[1].lines()[1..].flat_map(line => numbers_in(line))
  ties = sections[2].lines()[1..].map(line => copy numbers_in(line)[1..])
  expect frames.all(frame => 1 <= frame <= loom.frames) and ties.size <= loom.pedals

  sections[3].lines().filter(line => line.starts_with("  row")).map(line => {
    pedals = numbers_in(line.cut(',').0)
    expect pedals.size <= 2
    frames.map(frame => pedals.any(pedal => ties[pedal - 1].has(frame)))
  })
}

test "following the printed instructions weaves the grid" (sample: Sample) {
  loom = Loom { frames: 6, pedals: 63 }
  expect follow(write(Plan(sample.grid(), loom), []), loom) == sample.grid().rows
}

test "they weave it when rows take both feet" {
  (frames, pedals, rows) = each((3, 4, 30), (4, 6, 60), (5, 10, 16), (6, 8, 10))
  loom = Loom { frames, pedals }
  pattern = parse(noise(frames, rows).lines().map(line => line.repeat(9)).join("\n"))
  page = write(Plan(pattern, loom), [])
  expect page.contains("both feet on") and follow(page, loom) == pattern.rows
}
