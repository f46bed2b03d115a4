import ./ice { Square, max_length, max_width }

pub type SquareSet { members: [[Bool; max_width]; max_length] }

pub fn SquareSet.new() -> SquareSet { SquareSet { members: [[false; max_width]; max_length] } }

pub fn SquareSet.of(squares: [Square]) -> SquareSet {
  var set = SquareSet()
  for square in squares { set.add(square) }
  set
}

pub fn SquareSet.has(self, square: Square) -> Bool { @members[square.column][square.row] }

pub fn SquareSet.add(edit self, square: Square) { @members[square.column][square.row] = true }
