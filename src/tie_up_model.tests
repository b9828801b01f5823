// A slow, plain model of tie-ups, which the tests of the searches and of the page share. In it a
// row or a tie is a number, with a bit for each frame.
import bitset { BitSet }
import ./demand { Demand }

pub fn can_weave(ties: [Int], rows: [Int]) -> Bool {
  rows.all(row => ties.any(a => ties.any(b => a | b == row)))
}

// Counts the rows that take two of these pedals. Returns none if some row can't be made.
pub fn two_pedal_rows(ties: [Int], rows: [Int]) -> Int? {
  if can_weave(ties, rows) { rows.count(row => not ties.has(row)) } else { none }
}

// Tries every tie-up that begins with `ties`, and returns the fewest rows that take two pedals.
pub fn fewest_by_trying_all(rows: [Int], frames: Size, pedals: Size, ties: [Int] = []) -> Int? {
  if ties.size == pedals { return two_pedal_rows(ties, rows) }
  var scores = List<Int>()
  for tie in (ties.last() else 0) + 1..1 << frames {
    if fewest_by_trying_all(rows, frames, pedals, ties + [tie]) is some(score) {
      scores.push(score)
    }
  }

  scores.min()
}

// The searches work on sets of frames, and these convert to and from them.
pub fn as_set(bits: Int) -> BitSet { BitSet.of_words([u64(bits)]) }

pub fn as_bits(ties: [BitSet]) -> List<Int> { ties.map(tie => tie.list().sum(frame => 1 << frame)) }

pub fn as_demands(rows: [Int]) -> List<Demand> {
  Set.of(rows).map(lift => Demand { frames: as_set(lift), rows: rows.count(row => row == lift) })
}

pub fn every_lift_of_four_frames() -> List<Int> { List.filled_by(15, at => at + 1) }

// Every row of one six-frame twill beside every row of another. Twelve pedals weave all 36.
pub fn twills_side_by_side() -> List<Int> {
  twill = [0b000111, 0b001110, 0b011100, 0b111000, 0b110001, 0b100011]
  twill.flat_map(left => twill.map(right => left | (right << 6)))
}
