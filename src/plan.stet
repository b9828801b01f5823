// Everything that the weaver has to do to get her pattern from her loom.
part proofs/plan, proofs/repeats

import ./edges { Route, Side }
import ./feet { Foot }
import ./grid { Grid }
import ./threading { Lift, Threading, different_columns, same_column }
import ./tie_up { NoTieUp, is_enough, is_fewest, kinds_of_row }
import ./treadling {
  Treadling, can_make, can_make_all, is_union, needs_two, raises, rows_needing_two,
}

pub data Loom { frames: Size, pedals: Size }
pub data TooFewFrames { needed: Int }

pub type Plan {
  pub readonly grid: Grid,
  pub readonly threading: Threading,
  pub readonly treadling: Treadling,
  pub readonly left_pedals: Size,
  pub readonly route: Route,
  pub readonly was_cut_short: Bool,  // another tie-up may leave fewer rows that take both feet
}
  claim @threading.suits(@grid)
  claim @treadling.presses.size == @grid.rows.size
  claim @treadling.is_sound()

  // The cloth matches the grid: a row's pedals raise a thread's frame just where it's to be on top.
  claim every row, cells in @grid.rows {
    every thread, is_over in cells {
      raises(@treadling.ties, @treadling.presses[row], @threading.frame_of[thread]) == is_over
    }
  }

  // Every turn holds its edge thread, and none is wrapped that catches by itself.
  claim @route.holds_edges(@grid) and @route.wraps_only_slips(@grid)

pub spec fn Plan.fits(self, loom: Loom) -> Bool {
  @threading.frame_count() <= loom.frames and @treadling.ties.size <= loom.pedals
}

pub spec fn Plan.has_fewest_two_pedal_rows(self, loom: Loom) -> Bool {
  every other: Plan {
    if other.grid == @grid and other.fits(loom) {
      @treadling.two_pedal_rows() <= other.treadling.two_pedal_rows()
    }
  }
}

pub spec fn Plan.has_fewest_reaches(self) -> Bool {
  feet.is_fewest_reaches(
    feet.rows_that_reach(@treadling.presses, @left_pedals),
    @treadling.presses,
    @treadling.ties.size,
  )
}

// Repeating the first repeat's threads and the first round's rows does just what the whole plan
// says.
pub spec fn Plan.can_be_told_briefly(self) -> Bool {
  (frames, presses) = (@threading.frame_of, @treadling.presses)
  round = @grid.repeat.round()
  (every thread, frame in frames { frame == frames[thread % @grid.repeat.threads] })
    and (every row, press in presses { press == presses[row % round] })
    and @route.wraps[0] is none
    and every row, wrap in @route.wraps {
      is_between_rounds = row > 0 and row % round == 0
      wrap == if is_between_rounds { @wrap_between_rounds() } else { @route.wraps[row % round] }
    }
}

// `effort` limits each search for a tie-up.
pub fn Plan.new(grid: Grid, loom: Loom, effort: u32 = 1) -> Plan {
  claim if succeeds { result.grid == grid and result.fits(loom) }

  // A swatch keeps the whole cloth's side, which may not be its own best, so this isn't on the
  // type.
  claim if succeeds { result.route.is_best(grid) }
  claim if succeeds { result.can_be_told_briefly() }

  claim (fails TooFewFrames) == (different_columns(grid, grid.width) > loom.frames)
  claim if fails TooFewFrames(refusal) { refusal.needed == different_columns(grid, grid.width) }

  // With a pedal for each kind of row, and enough frames, there's a plan in which no row takes two.
  claim if kinds_of_row(grid.rows, grid.rows.size) <= loom.pedals
      and different_columns(grid, grid.width) <= loom.frames {
    succeeds and result.treadling.uses_one_at_a_time()
  }

  // No row takes both feet while the loom has a pedal to spare.
  claim if succeeds {
    result.treadling.uses_one_at_a_time() or result.treadling.ties.size == loom.pedals
  }

  claim if succeeds {
    result.was_cut_short or result.has_fewest_two_pedal_rows(loom)
  }

  claim if succeeds and result.treadling.ties.size <= 16 { result.has_fewest_reaches() }

  // A refusal for pedals gives true bounds. They're about the grid, so they hold for any threading.
  claim if fails NoTieUp(needed) {
    needed.is_true_of(grid.rows) and needed.enough <= kinds_of_row(grid.rows, grid.rows.size)
  }

  frames = Threading.of(grid)
  if frames.frame_count() > loom.frames { fail TooFewFrames { needed: frames.frame_count() } }

  lifts = frames.lifts(grid)
  proof tie_up.as_many_kinds(grid.rows, lifts, lifts.size)
  prove every pedals: Int { is_enough(grid.rows, pedals) == is_enough(lifts, pedals) } by {
    tie_up.as_many_pedals(frames, grid.rows, lifts, pedals)
  }

  choice = tie_up.choose(lifts, loom.pedals, effort)
  proof tie_up.fewest_for_threads(
    frames,
    grid.rows,
    lifts,
    choice.treadling.two_pedal_rows(),
    loom.pedals,
  )
  arranged = feet.arrange(choice.treadling)
  plan = Plan {
    grid,
    threading: frames,
    treadling: arranged.treadling,
    left_pedals: arranged.left_pedals,
    route: Route.of(grid),
    was_cut_short: choice.was_cut_short,
  }

  proof everything_repeats(plan)
  proof no_plan_takes_two_less_often(plan, choice.treadling, loom)
  plan
}

// The part of the plan that weaves the cloth's swatch. Nothing is decided again.
pub fn Plan.swatch(self) -> Plan {
  claim result.grid == @grid.swatch() and result.grid.is_corner_of(@grid)

  // It has the cloth's threading, tie-up, feet, pedals, side and wraps.
  claim result.threading.frame_of == @threading.frame_of[..result.grid.width]
    and result.threading.frame_count() == @threading.frame_count()
  claim result.treadling.ties == @treadling.ties and result.left_pedals == @left_pedals
  claim result.treadling.presses == @treadling.presses[..result.grid.height()]
  claim result.route.start == @route.start
    and result.route.wraps == @route.wraps[..result.grid.height()]

  corner = @grid.swatch()
  proof first_repeat_has_every_frame(self)
  proof corner_tells_columns_apart(corner, @grid)
  (width, height) = (corner.width, corner.height())
  Plan {
    grid: corner,
    threading: Threading { ..@threading, frame_of: @threading.frame_of[..width] },
    treadling: Treadling { ties: @treadling.ties, presses: @treadling.presses[..height] },
    left_pedals: @left_pedals,
    route: Route { start: @route.start, wraps: @route.wraps[..height] },
    was_cut_short: @was_cut_short,
  }
}

// The foot that presses this pedal when it's the only one.
pub fn Plan.foot_for(self, pedal: Size) -> Foot {
  if pedal < @left_pedals { :left } else { :right }
}

pub fn Plan.pedal_under(self, foot: Foot, row: Size) -> Size? {
  match @treadling.presses[row] {
    :rest => none
    :one(pedal) => if @foot_for(pedal) == foot { pedal } else { none }
    :two(left, right) => if foot == :left { left } else { right }
  }
}

// The edge to wrap as she goes from the end of one round to the start of the next.
pub fn Plan.wrap_between_rounds(self) -> Side? {
  round = @grid.repeat.round()
  if round < @grid.height() { @route.wraps[round] } else { none }
}
