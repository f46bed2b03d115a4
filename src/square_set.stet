// A set of squares, as one bit for each, so that a search can take every step from it at once.
import ./ice { Ice, Square, Stride, max_length, max_width }

pub type SquareSet { bits: u64 = 0 }
  claim @bits <= all_bits

const top_row = row_bits(0)
const bottom_row = row_bits(max_width - 1)
const all_bits = (u64(1) << (max_length * max_width)) - 1

fn bit_of(square: Square) -> u64 { u64(1) << (square.column * max_width + square.row) }

fn lowest(bits: u64) -> Square {
  require 0 < bits <= all_bits

  at = Int(bits.trailing_zeros())
  Square { column: at / max_width, row: at % max_width }
}

fn row_bits(row: Int) -> u64 {
  var bits: u64 = 0
  for column in 0..max_length { bits |= bit_of(Square { column, row }) }
  bits
}

pub fn SquareSet.new() -> SquareSet {
  claim every square: Square { not result.has(square) }

  SquareSet {}
}

pub fn SquareSet.of(squares: [Square]) -> SquareSet {
  claim every square: Square { result.has(square) == squares.has(square) }

  var set = SquareSet()
  for square in squares { set.add(square) }
  set
}

// Returns the squares of the bridge that pass the test.
pub fn SquareSet.on(ice: Ice, is_member: fn(Square) -> Bool) -> SquareSet {
  claim every square: Square {
    result.has(square) == (ice.has(square) and is_member(square))
  }

  var set = SquareSet()
  for column in 0..ice.length {
    for row in 0..ice.width {
      invariant every square: Square {
        is_done = square.column < column or (square.column == column and square.row < row)
        set.has(square) == (is_done and ice.has(square) and is_member(square))
      }

      square = Square { column, row }
      if is_member(square) { set.add(square) }
    }
  }

  set
}

pub fn SquareSet.has(self, square: Square) -> Bool { (@bits & bit_of(square)) != 0 }

pub fn SquareSet.is_empty(self) -> Bool {
  claim result == every square: Square { not @has(square) }

  proof if @bits != 0 { prove @has(lowest(@bits)) }
  @bits == 0
}

pub fn SquareSet.add(edit self, square: Square) {
  claim every other: Square { @has(other) == (other == square or (old self).has(other)) }

  @bits |= bit_of(square)
}

pub fn SquareSet.union(self, other: SquareSet) -> SquareSet {
  claim every square: Square { result.has(square) == (@has(square) or other.has(square)) }

  SquareSet { bits: @bits | other.bits }
}

pub fn SquareSet.intersection(self, other: SquareSet) -> SquareSet {
  claim every square: Square { result.has(square) == (@has(square) and other.has(square)) }

  SquareSet { bits: @bits & other.bits }
}

pub fn SquareSet.minus(self, other: SquareSet) -> SquareSet {
  claim every square: Square {
    result.has(square) == (@has(square) and not other.has(square))
  }

  SquareSet { bits: @bits & ~other.bits }
}

// A loop over a set goes column by column, from the west.
pub SquareSet is Iterator {
  fn next(edit self) -> Square? {
    claim every square: Square { (old self).has(square) == (result == square or @has(square)) }
    claim if result is some(square) { not @has(square) } else { (old self).is_empty() }

    if @bits == 0 { return none }
    square = lowest(@bits)
    @bits &= @bits - 1
    square
  }
}

pub fn SquareSet.list(self) -> List<Square> {
  claim every square: Square { result.has(square) == @has(square) }

  var squares = List<Square>()
  for square in self {
    invariant every other: Square { @has(other) == (squares.has(other) or _rest.has(other)) }

    squares.push(square)
  }

  squares
}

// Returns the squares that are at most a stride from one of these.
pub fn SquareSet.spread(self, stride: Stride) -> SquareSet {
  claim every to: Square { result.has(to) == is_within_distance(self, stride, to) }

  var set = self
  for done in 0..stride {
    // Each pass takes in the squares that are one further away.
    invariant every to: Square { set.has(to) == is_within_distance(self, done, to) }

    proof one_further(self, set, done)
    set = set.with_neighbors()
  }

  set
}

fn SquareSet.with_neighbors(self) -> SquareSet {
  claim every square: Square { result.has(square) == is_by(self, square) }

  across = ((@bits & ~top_row) >> 1) | ((@bits & ~bottom_row) <<% 1)
  along = (@bits >> max_width) | (@bits <<% max_width)
  SquareSet { bits: (@bits | across | along) & all_bits }
}

pub spec fn is_within_distance(set: SquareSet, distance: Int, to: Square) -> Bool {
  any from: Square { set.has(from) and from.distance_to(to) <= distance }
}

// Says that the set has the square, or one of the four next to it.
spec fn is_by(set: SquareSet, square: Square) -> Bool {
  Square { column, row } = square
  set.has(square)
    or (column > 0 and set.has(Square { column: column - 1, row }))
    or (column + 1 < max_length and set.has(Square { column: column + 1, row }))
    or (row > 0 and set.has(Square { column, row: row - 1 }))
    or (row + 1 < max_width and set.has(Square { column, row: row + 1 }))
}

proof fn one_further(set: SquareSet, near: SquareSet, distance: Int) {
  require distance >= 0, every to: Square { near.has(to) == is_within_distance(set, distance, to) }
  claim every to: Square { is_by(near, to) == is_within_distance(set, distance + 1, to) }
}

// Says that the other set lacks the exception, and has all the rest of these squares.
pub spec fn SquareSet.is_subset_except(self, exception: Square, other: SquareSet) -> Bool {
  not other.has(exception)
    and every square: Square { square == exception or not @has(square) or other.has(square) }
}

// Drops each square that the others can do without.
pub fn SquareSet.trimmed(self, is_enough: fn(SquareSet) -> Bool) -> SquareSet {
  claim result == self or is_enough(result)

  var kept = self
  for square in self {
    fewer = kept.minus(SquareSet.of([square]))
    if is_enough(fewer) { kept = fewer }
  }

  kept
}
