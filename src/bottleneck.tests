import ./helpers { ice_of, route_of, traveler }

const walker = Load { weight: 3, stride: 1 }

fn two_walkers_on(map: Str) -> Position {
  party = Party { guide: traveler("Ada", 3), walkers: [traveler("Bo", 3)] }
  Position { ice: ice_of(map), party }
}

fn neck(squares: Str, inside: Str, lightest: LoadWeight = 3) -> Bottleneck {
  pen = Pen { load: walker, inside: SquareSet.of(route_of(inside)) }
  Bottleneck { squares: route_of(squares), lightest, pens: [pen] }
}

test "a square that bears one of two stops the party, and one that bears both doesn't" {
  expect neck("b1", "a1 a2").stops(two_walkers_on("9 3 9 / 9 2 9"))
  expect not neck("b1", "a1 a2").stops(two_walkers_on("9 4 9 / 9 2 9"))
}

test "a faulty argument is refused" {
  way_round = two_walkers_on("9 3 9 / 9 3 9")
  expect not neck("b1", each("", "a1", "a1 a2", "a1 a2 b2 c1 c2")).stops(way_round)
  expect not neck("b1", "a1 a2", lightest: 4).stops(two_walkers_on("9 4 9 / 9 2 9"))
}

test "spare ice is what the lightest would wear away, crossing until it no longer bears them" {
  thickness = Thickness(each(0..=9))
  weight = each(1..=9)
  var left = Int(thickness)
  while left >= weight {
    left -= if weight >= 4 { 2 } else { 1 }
  }

  expect spare_ice(thickness, weight) == thickness - left
}

test "the guide's returns count toward the demand" {
  pip = traveler("Pip", 1)
  var party = Party { guide: traveler("Ada", 3), children: [pip, pip, pip] }
  pens = [walker, Load { weight: 4, stride: 1 }].map(load => Pen { load, inside: SquareSet() })
  both = Bottleneck { squares: [], lightest: 3, pens }
  expect both.demand(party) == 2 + 1 + 2 + 1 + 2
  expect both.demand(party.after_crossing(:guide_with(0))) == 1 + 2 + 1 + 2
  expect both.demand(party.after_crossing(:guide)) == 1 + 2 + 1 + 2 + 1 + 2
}
