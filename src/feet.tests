import random

// Each pedal is tied to a frame of its own, so that it can be recognized after it has moved.
fn arranged(pedal_count: Size, presses: [Press]) -> Arrangement {
  ties = List.filled_by(pedal_count, pedal => List.filled_by(pedal_count, frame => frame == pedal))
  arrange(Treadling { ties, presses })
}

// Returns an L or an R for each row.
fn walk(pedal_count: Size, pedals: [Size]) -> Text {
  after = arranged(pedal_count, pedals.map(pedal => Press.one(pedal)))
  sides = after.treadling.presses.map(press => press.pedals()[0] < after.left_pedals)
  sides.map(is_left => if is_left { "L" } else { "R" }).join("")
}

fn changes<T: Equal>(items: [T]) -> Int {
  var count = 0
  for at in 1..items.size {
    if items[at - 1] != items[at] { count += 1 }
  }

  count
}

test "a twill is walked, even when it turns back" {
  expect walk(4, [0, 1, 2, 3, 2, 1, 0]) == "LRLRLRL"
}

test "in overshot, one foot takes the ground weave and the other the pattern" {
  expect walk(6, [0, 2, 1, 2, 0, 3, 1, 4, 0, 5]) == "LRLRLRLRLR"
}

test "many pedals are walked too" {
  expect walk(40, List.filled_by(120, row => Size(row * 7 % 40))) == "LR".repeat(60)
}

test "pedals that are pressed together go to different feet" {
  after = arranged(4, [:two(0, 1), :two(2, 3), :two(0, 3)])
  expect after.treadling.presses.all(press => {
    press is :two(left, right) and left < after.left_pedals <= right
  })
}

test "a pedal that's never pressed is left out" {
  expect arranged(3, [:rest, :one(2)]).treadling
    == Treadling { ties: [[false, false, true]], presses: [:rest, :one(0)] }
  expect arranged(0, [:rest]).treadling.presses == [:rest]
}

type FivePedals = Size where it < 5

test "no other split changes feet more often" (sequence: List<FivePedals>) {
  pedals = sequence.map(pedal => Size(pedal))
  scores = List.filled_by(32, split => changes(pedals.map(pedal => (split >> pedal) & 1)))
  expect scores.max() == changes(walk(5, pedals).bytes)
}

test "with too many pedals to try every split, at least half the steps change feet" {
  var rng = random.new(u64(each(0..20)))
  pedals = List.filled_by(300, _ => Size(rng.below(24)))
  expect 2 * changes(walk(24, pedals).bytes) >= changes(pedals)
}

fn random_presses(pedal_count: Size, seed: Int) -> List<Press> {
  var rng = random.new(u64(seed))
  List.filled_by(8 * pedal_count, _ => {
    (a, b) = (rng.below(pedal_count), rng.below(pedal_count))
    if a == b {
      Press.rest
    } else if rng.below(3) == 0 {
      :two(min(a, b), max(a, b))
    } else {
      :one(a)
    }
  })
}

// Rows with a pedal on each side come first, and changes of feet only settle a tie.
fn score(presses: [Press], is_left: fn(Size) -> Bool) -> (Int, Int) {
  var apart = 0, changed = 0
  for row, press in presses {
    if press is :two(a, b) and is_left(a) != is_left(b) { apart += 1 }
    if row > 0 and presses[row - 1] is :one(a) and press is :one(b) and is_left(a) != is_left(b) {
      changed += 1
    }
  }

  (apart, changed)
}

test "no other split scores more when some rows take both feet" {
  count = each(6, 9)
  before = random_presses(count, each(0..15))
  after = arranged(count, before)
  scores = List.filled_by(1 << count, split => score(before, pedal => (split >> pedal) & 1 == 0))
  expect scores.max() == score(after.treadling.presses, pedal => pedal < after.left_pedals)
}

test "one pair is kept apart, however many changes of feet that costs" {
  steps = List.filled_by(40, row => Press.one([0, 2, 1, 2][row % 4]))
  others = List.filled_by(each(0, 13, 14), at => Press.one(3 + at))
  after = arranged(3 + others.size, [Press.two(0, 1)] + steps + others)
  expect after.treadling.presses[0] is :two(left, right) and left < after.left_pedals <= right
}

test "with too many pedals to try every split, moving one across doesn't help" {
  count = each(17, 30)
  after = arranged(count, random_presses(count, each(0..10)))
  presses = after.treadling.presses
  for moved in 0..count {
    expect score(presses, pedal => (pedal < after.left_pedals) != (pedal == moved))
      <= score(presses, pedal => pedal < after.left_pedals)
  }
}

test "with too many pedals to try every split, the pass with light pairs settles which she gets" {
  presses: List<Press> = [:one(2), :one(0), :one(1), :one(0), :one(3), :two(1, 2)]
  after = arranged(17, presses + List.filled_by(13, at => Press.one(4 + at)))
  sides = after.treadling.presses[..5].map(press => press.pedals()[0] < after.left_pedals)
  expect sides == [true, true, false, true, false]
}
