import ./helpers { ice_of, route_of }

const heavy = Load { weight: 4, stride: 1 }
const leaper = Load { weight: 2, stride: 2 }

fn bars(map: Str, squares: Str, loads: [Load] = [heavy], mended: Str = "") -> Bool {
  Approach { ice: ice_of(map), loads, mended: route_of(mended) }.meets_barrier(route_of(squares))
}

test "a barrier leaves no way round, and has no square to spare" {
  map = "9 4 9 / 9 5 9 / 9 1 9"
  expect bars(map, "b1 b2")
  expect not bars(map, each("", "b1", "b1 b2 b3", "b1 b2 a1"))
}

test "a load with no route is barred by the thin ice in its way, and nowhere else" {
  map = "9 3 9 / 9 ~ 9 / 1 ~ 9"
  expect bars(map, "b1")
  expect not bars(map, each("", "a1", "c1", "a3", "b2", "b1 b2 b3", "b1 a3", "e1"))
}

test "water is a barrier only where thicker ice wouldn't help" {
  map = "9 ~ 1 / 9 ~ 9"
  expect bars(map, "b1 b2")
  expect not bars(map, each("", "b1", "c1", "a1 a2", "b1 b2 c1"))
}

test "a barrier has to be in the way of every load" {
  expect bars("9 4 4 9", "b1 c1", loads: [heavy, leaper])
  expect not bars("9 4 4 9", "b1", loads: [heavy, leaper])
}

test "a further barrier is judged as if the first were mended" {
  expect bars("9 3 9 4 9", "d1", mended: "b1")
  expect not bars("9 3 9 4 9", "d1")
}
