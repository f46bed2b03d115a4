test "a spread reaches just the squares in stride" (
  from: List<Square>,
  stride: Stride,
  to: Square,
) {
  few = from.first_items(3)
  expect SquareSet.of(few).spread(stride).has(to)
    == few.any(square => square.distance_to(to) <= stride)
}

test "a set lists each member once, from the west" (squares: List<Square>) {
  var expected = squares.sorted_by(square => (square.column, square.row))
  expected.dedup()
  expect SquareSet.of(squares).list() == expected
}
