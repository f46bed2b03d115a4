// A set of squares, as one bit for each, so that a search can take every step from it at once.
import ./ice { Ice, Square, Stride, max_length, max_width }

pub type SquareSet { bits: u64 = 0 }

const top_row = row_bits(0)
const bottom_row = row_bits(max_width - 1)
const all_bits = (u64(1) << (max_length * max_width)) - 1

fn bit_of(square: Square) -> u64 { u64(1) << (square.column * max_width + square.row) }

fn row_bits(row: Int) -> u64 {
  var bits: u64 = 0
  for column in 0..max_length { bits |= bit_of(Square { column, row }) }
  bits
}

pub fn SquareSet.new() -> SquareSet { SquareSet {} }

pub fn SquareSet.of(squares: [Square]) -> SquareSet {
  var set = SquareSet()
  for square in squares { set.add(square) }
  set
}

// Returns the squares of the bridge that pass the test.
pub fn SquareSet.on(ice: Ice, is_member: fn(Square) -> Bool) -> SquareSet {
  var set = SquareSet()
  for column in 0..ice.length {
    for row in 0..ice.width {
      square = Square { column, row }
      if is_member(square) { set.add(square) }
    }
  }

  set
}

pub fn SquareSet.has(self, square: Square) -> Bool { (@bits & bit_of(square)) != 0 }
pub fn SquareSet.is_empty(self) -> Bool { @bits == 0 }
pub fn SquareSet.add(edit self, square: Square) { @bits |= bit_of(square) }

pub fn SquareSet.union(self, other: SquareSet) -> SquareSet {
  SquareSet { bits: @bits | other.bits }
}

pub fn SquareSet.within(self, other: SquareSet) -> SquareSet {
  SquareSet { bits: @bits & other.bits }
}

pub fn SquareSet.minus(self, other: SquareSet) -> SquareSet {
  SquareSet { bits: @bits & ~other.bits }
}

// A loop over a set goes column by column, from the west.
pub SquareSet is Iterator {
  fn next(edit self) -> Square? {
    if @bits == 0 { return none }
    at = Int(@bits.trailing_zeros())
    @bits &= @bits - 1
    Square { column: at / max_width, row: at % max_width }
  }
}

// Returns the squares that are at most a stride from one of these.
pub fn SquareSet.spread(self, stride: Stride) -> SquareSet {
  var bits = @bits
  for _ in 0..stride {
    across = ((bits & ~top_row) >> 1) | ((bits & ~bottom_row) <<% 1)
    along = (bits >> max_width) | (bits <<% max_width)
    bits = (bits | across | along) & all_bits
  }

  SquareSet { bits }
}

// Drops each square that the others can do without.
pub fn SquareSet.trimmed(self, is_enough: fn(SquareSet) -> Bool) -> SquareSet {
  var kept = self
  for square in self {
    fewer = kept.minus(SquareSet.of([square]))
    if is_enough(fewer) { kept = fewer }
  }

  kept
}
