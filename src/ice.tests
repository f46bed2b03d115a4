import ./helpers { ice_of, route_of }

const light = Load { weight: 3, stride: 1 }
const heavy = Load { weight: 4, stride: 1 }
const leaper = Load { weight: 1, stride: 2 }
const cook = Load { weight: 2, stride: 1, has_stove: true }

fn walk(map: Str, load: Load, route: Str, from: Bank = :west) -> Ice {
  ice_of(map).after_walk(load, from, route_of(route))
}

test "a step wears away 1, or 2 from a weight of 4" {
  expect walk("4 5 9 / 4 4 4", light, "a1 b1 c1") == ice_of("3 4 8 / 4 4 4")
  expect walk("4 5 9 / 4 4 4", heavy, "a1 b1 c1") == ice_of("2 3 7 / 4 4 4")
}

test "ice has to be as thick as the weight, at the time of the step" {
  expect walk("4 3 4", heavy, "a1 b1 c1") fails :too_thin(Square { column: 1, row: 0 }, 3)
  expect walk("3 9 9", light, "a1 b1 a1 b1 c1") fails :too_thin(Square { column: 0, row: 0 }, 2)
  expect walk("3 3", light, "a1 a2 b2") fails :too_thin(Square { column: 0, row: 1 }, 0)
}

test "a stride counts squares along and across, and wears only where it lands" {
  expect walk("1 1 1 1 1 / ~ ~ 1 ~ 1", leaper, "b1 c2 e2") == ice_of("1 ~ 1 1 1 / ~ ~ ~ ~ ~")
  expect walk("3 3 / 3 3", light, "a1 b2") fails :too_far(_, _)
  expect walk("1 1 1 1 / 1 1 1 1", leaper, "b1 d2") fails :too_far(_, _)
}

test "a route goes from bank to bank" {
  expect walk("3 3 3", light, "") fails :no_route
  expect walk("3 3 3", light, "b1 c1") fails :starts_too_far(_)
  expect walk("3 3 3", light, "a1 b1") fails :stops_short(_)
  expect walk("3 3 3", light, "a1 b1 c1", from: :east) fails :starts_too_far(_)
  expect walk("3 3 3", light, "c1 b1 a1", from: :east) == ice_of("2 2 2")
}

test "the stove melts the squares above and below each step" {
  expect walk("5 ~ / 5 5 / 1 5 / 5 5", cook, "a2 b2") == ice_of("4 ~ / 4 4 / ~ 4 / 5 5")
}

test "the stove melts its own way when it turns aside" {
  expect walk("2 ~ / 3 2", cook, "a1 a2 b2") == ice_of("~ ~ / 1 1")
  expect walk("2 ~ / 2 2", cook, "a1 a2 b2") fails :too_thin(Square { column: 0, row: 1 }, 1)
}

test "a square's name reads back" (square: Square) { expect Square.parse("{square}") == square }

test "bad squares and maps are refused" {
  expect Square.parse(each("", "a", "a0", "a7", "k1", "1a", "a11", "é")) is none
  expect Ice.parse(each("", "1 2\n3", "10", "x")) is none
}
