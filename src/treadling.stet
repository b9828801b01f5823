// What the pedals do: which frames each is tied to, and which pedals are pressed for each row.
import ./threading { Lift }

// The pedals that are down for a row. She has two feet, so there's no case for more. In `two`, the
// left foot's pedal comes first.
pub type Press = rest | one(Size) | two(Size, Size)

pub fn Press.pedals(self) -> List<Size> {
  match self {
    :rest => []
    :one(pedal) => [pedal]
    :two(left, right) => [left, right]
  }
}

pub data Treadling {
  ties: List<Lift>,      // for each pedal, from left to right
  presses: List<Press>,  // for each row
}

spec fn is_tied(ties: [Lift], pedal: Int, frame: Int) -> Bool {
  0 <= pedal < ties.size and ties[pedal].get(frame) == true
}

// How the loom works: a frame rises if it's tied to a pedal that's down.
pub spec fn raises(ties: [Lift], press: Press, frame: Int) -> Bool {
  match press {
    :rest => false
    :one(pedal) => is_tied(ties, pedal, frame)
    :two(left, right) => is_tied(ties, left, frame) or is_tied(ties, right, frame)
  }
}

pub spec fn Press.is_within(self, pedal_count: Int) -> Bool {
  match self {
    :rest => true
    :one(pedal) => pedal < pedal_count
    :two(left, right) => left < right < pedal_count
  }
}

pub spec fn gives(ties: [Lift], press: Press, lift: [Bool]) -> Bool {
  press.is_within(ties.size) and every frame, is_up in lift { raises(ties, press, frame) == is_up }
}

pub spec fn Treadling.gives_all(self, lifts: [Lift]) -> Bool {
  @presses.size == lifts.size and every row, lift in lifts { gives(@ties, @presses[row], lift) }
}

// Rows that are the same are pressed the same way, even if other pedals would do as well.
pub spec fn Treadling.is_consistent<T: Exact>(self, rows: [T]) -> Bool {
  @presses.size == rows.size and every a in 0..rows.size {
    every b in 0..rows.size {
      if rows[a] == rows[b] { @presses[a] == @presses[b] }
    }
  }
}

pub spec fn Treadling.uses_one_at_a_time(self) -> Bool {
  every press in @presses { press is not :two(_, _) }
}

pub spec fn Press.is_on(self, pedal: Int) -> Bool {
  match self {
    :rest => false
    :one(only) => pedal == only
    :two(left, right) => pedal == left or pedal == right
  }
}

// Every row presses only pedals that exist.
pub spec fn Treadling.is_sound(self) -> Bool {
  every press in @presses { press.is_within(@ties.size) }
}

pub spec fn Treadling.lifts_as(self, other: Treadling) -> Bool {
  @is_sound() and @presses.size == other.presses.size and every row, press in @presses {
    every frame: Int {
      raises(@ties, press, frame) == raises(other.ties, other.presses[row], frame)
    }
  }
}

pub spec fn Treadling.takes_two_as(self, other: Treadling) -> Bool {
  @presses.size == other.presses.size
    and every row, press in @presses { (press is :two(_, _)) == (other.presses[row] is :two(_, _)) }
}

pub spec fn is_union(a: [Bool], b: [Bool], lift: [Bool]) -> Bool {
  a.size == lift.size
    and b.size == lift.size
    and every frame, is_up in lift { is_up == (a[frame] or b[frame]) }
}

// The lift takes no pedal, or one or two of these. demand.stet has this for sets of frames.
pub spec fn can_make(ties: [[Bool]], lift: [Bool]) -> Bool {
  not lift.has(true) or any a in ties {
    any b in ties { is_union(a, b, lift) }
  }
}

pub spec fn can_make_all(ties: [[Bool]], lifts: [[Bool]]) -> Bool {
  every lift in lifts { can_make(ties, lift) }
}

pub spec fn needs_two(ties: [[Bool]], lift: [Bool]) -> Bool {
  lift.has(true) and not ties.has(lift)
}

pub spec fn rows_needing_two(ties: [[Bool]], lifts: [[Bool]]) -> Int {
  lifts.count(lift => needs_two(ties, lift))
}

// The claims use `is_union`, which is written separately so that it can catch a slip here.
fn pair_makes(a: [Bool], b: [Bool], lift: [Bool]) -> Bool {
  a.size == lift.size
    and b.size == lift.size
    and every frame in 0..lift.size { lift[frame] == (a[frame] or b[frame]) }
}

// Returns a way to make this lift with as few pedals as possible.
fn find_press(ties: [Lift], lift: Lift) -> Press? {
  claim if result is some(press) { gives(ties, press, lift) }
  claim if result is some(:two(_, _)) { needs_two(ties, lift) }
  claim if can_make(ties, lift) { result is not none }

  if not lift.has(true) { return :rest }
  if ties.find(lift) is some(pedal) { return :one(pedal) }
  for right in 0..ties.size {
    for left in 0..right {
      invariant every a in 0..left { not is_union(ties[a], ties[right], lift) }

      if pair_makes(ties[left], ties[right], lift) { return :two(left, right) }
    }
  }

  none
}

pub spec fn has_pedal_for_each(ties: [[Bool]], lifts: [[Bool]]) -> Bool {
  every lift in lifts {
    if lift.has(true) { ties.has(lift) }
  }
}

// Returns none if these pedals can't make one of the lifts.
pub fn Treadling.of(ties: [Lift], lifts: [Lift]) -> Treadling? {
  claim if result is some(treadling) { treadling.ties == ties and treadling.gives_all(lifts) }
  claim if result is some(treadling) { treadling.is_consistent(lifts) }
  claim if result is some(treadling) {
    every row, press in treadling.presses {
      if press is :two(_, _) { needs_two(ties, lifts[row]) }
    }
  }

  claim if can_make_all(ties, lifts) { result is not none }
  claim if has_pedal_for_each(ties, lifts) {
    result is some(treadling) and treadling.uses_one_at_a_time()
  }

  var presses = List<Press>()
  for lift in lifts { presses.push(try find_press(ties, lift)) }

  Treadling { ties, presses }
}

pub spec fn Treadling.presses_all(self, pedals: Int) -> Bool {
  every pedal in 0..pedals {
    any press in @presses { press.is_on(pedal) }
  }
}

fn Treadling.idle_pedal(self, pedals: Size) -> Size? {
  claim if result is some(idle) {
    idle < pedals and every press in @presses { not press.is_on(idle) }
  } else {
    @presses_all(pedals)
  }

  var in_use = Set<Size>()
  for row, press in @presses {
    invariant every pedal: Size {
      in_use.has(pedal) == any done in @presses[..row] { done.is_on(pedal) }
    }

    in_use.extend(press.pedals())
  }

  for pedal in 0..pedals {
    if not in_use.has(pedal) { return pedal }
  }

  none
}

// Returns a row of the commonest kind that takes two pedals.
fn Treadling.busiest_pair(self) -> Size? {
  claim if result is some(row) { row < @presses.size } else { @uses_one_at_a_time() }

  var uses = Map<Press, Int>()
  for press in @presses { uses.increment(press) }
  List
    .filled_by(@presses.size, row => Size(row))
    .filter(row => @presses[row] is :two(_, _))
    .max_by(row => uses[@presses[row]])
}

// Gives each of the loom's pedals that no row presses to a lift that takes two, commonest first.
// That can free one of the two in its turn.
pub fn Treadling.use_idle_pedals(edit self, lifts: [Lift], pedals: Size) {
  proved require @gives_all(lifts) and @ties.size <= pedals
  claim @gives_all(lifts) and @ties.size <= pedals
  claim @uses_one_at_a_time() or @presses_all(pedals)
  claim if (old self).uses_one_at_a_time() { @uses_one_at_a_time() }
  claim if (old self).is_consistent(lifts) { @is_consistent(lifts) }
  claim every row, press in @presses {
    if press is :two(_, _) { (old @presses)[row] is :two(_, _) }
  }

  while @busiest_pair() is some(busiest) and @idle_pedal(pedals) is some(idle) {
    lift = lifts[busiest]
    @ties.grow_to(max(@ties.size, idle + 1), lift)
    @ties[idle] = lift
    @presses =
      List.filled_by(lifts.size, row => if lifts[row] == lift { :one(idle) } else { @presses[row] })
  }
}

// Returns true if the pedals of this row raise the frame.
pub fn Treadling.is_up(self, row: Size, frame: Size) -> Bool {
  claim result == raises(@ties, @presses[row], frame)

  match @presses[row] {
    :rest => false
    :one(pedal) => @ties[pedal][frame]
    :two(left, right) => @ties[left][frame] or @ties[right][frame]
  }
}

pub fn Treadling.two_pedal_rows(self) -> Int { @presses.count(press => press is :two(_, _)) }
