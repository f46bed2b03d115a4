import ./helpers { ice_of, route_of }

const winding = ice_of("2 2 1 2 / ~ 2 ~ 2 / 1 2 2 2")

fn squares(names: Str) -> SquareSet { SquareSet.of(route_of(names)) }

test "the shortest route goes round thin ice, or strides over it" {
  expect Footing(winding, Load { weight: 2, stride: 1 }).shortest_route()
    == squares("a1 b1 b2 b3 c3 d3")
  expect Footing(winding, Load { weight: 2, stride: 2 }).shortest_route() == squares("b2 c3")
  expect Footing(winding, Load { weight: 3, stride: 2 }).shortest_route() is none
}

test "a load that's kept off a square reaches only its own side" {
  load = Load { weight: 2, stride: 1 }
  eastward = Footing(winding, load).avoiding(squares("b3"))
  expect eastward.reach() == squares("a1 b1 b2") and not eastward.gets_across()
  expect Footing(winding, load, :east).avoiding(squares("b3")).reach() == squares("c3 d1 d2 d3")
}
