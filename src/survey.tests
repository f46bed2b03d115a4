import random
import ./helpers { ice_of, large_position, small_position, traveler }
import ./party { Traveler }

fn found(map: Str, guide: Traveler, walkers: [Traveler]) -> List<Text> {
  position = Position { ice: ice_of(map), party: Party { guide, walkers } }
  bottlenecks(position).map(neck => neck.squares.map(square => "{square}").join(" "))
}

const light = traveler("Light", 2)
const heavy = traveler("Heavy", 4)
const leaper = traveler("Leaper", 2, stride: 2)

test "a neck is reported when it's one short, and not when it's just enough" {
  expect found("9 4 9 / 9 ~ 9", light, [heavy, light]) == ["b1"]
  expect found("9 5 9 / 9 ~ 9", light, [heavy, light]) == []
}

test "a bottleneck may be several squares, in different columns" {
  expect found("9 2 9 9 9 / ~ ~ ~ ~ ~ / 9 9 9 2 9", light, [light, light]) == ["b1 d3"]
}

test "someone who can stride over a neck doesn't count against it" {
  expect found("9 2 9", light, [leaper]) == []
  expect found("9 2 ~ 9", leaper, [leaper]) == ["b1"]
}

test "a route that none of them could take isn't a way round" {
  heavy_leaper = traveler("Elk", 4, stride: 2)

  // Going from b1 to d1 would take the weight of one and the stride of the other.
  expect found("9 9 4 3 9 9", traveler("Short", 3), [heavy_leaper]) == ["c1"]
}

test "each separate bottleneck is reported" {
  expect found("9 2 9 2 9", light, [light]) == ["b1", "d1"]
  expect found("9 3 9 1 9", heavy, []) == ["b1", "d1"]
}

test "someone with no route is stopped by the thin ice, or else by the water" {
  expect found("9 3 9 / 9 ~ 9 / 1 ~ 9", heavy, []) == ["b1"]
  expect found("9 ~ 9 / 9 ~ 9", heavy, []) == ["b1 b2"]
}

// Tries a set of squares against every load that can't go round it, at every weight.
fn is_too_weak(position: Position, squares: List<Square>) -> Bool {
  loads = position.party.crossers_left().map(crosser => position.party.load_of(crosser))
  loads.any(lightest => {
    pens = loads.filter_map(load => {
      footing = Footing(position.ice, load).avoiding(SquareSet.of(squares))
      if load.weight < lightest.weight or footing.gets_across() { return none }
      Pen { load, inside: footing.reach() }
    })

    neck = Bottleneck { squares, lightest: lightest.weight, pens }
    neck.demand(position.party) > neck.supply(position.ice)
  })
}

test "it finds a bottleneck whenever any set of squares is one" (seed: u64) {
  position = small_position(seed)
  var subsets: List<List<Square>> = [[]]
  for square in SquareSet.on(position.ice, _ => true) {
    subsets += subsets.map(subset => subset + [square])
  }

  expect bottlenecks(position).is_empty()
    == not subsets.any(subset => is_too_weak(position, subset))
}

// The checks panic at a bad find, so try them on far more than the nine bridges.
test "every find passes its checks, on a bridge of any size" {
  set_time_limit(120s)
  var stuck = 0, with_no_route = 0, with_several = 0
  for seed in 0..6000 {
    position = large_position(u64(seed))
    necks = bottlenecks(position)
    first = necks.first() else continue
    stuck += 1
    if first.supply(position.ice) == 0 { with_no_route += 1 }
    if necks.size > 1 { with_several += 1 }
  }

  expect with_no_route >= 200 and stuck - with_no_route >= 200 and with_several >= 200
}

test "every find passes its checks, with any weights that a file allows" {
  set_time_limit(120s)
  var too_heavy_for_any_ice = 0
  for seed in 0..3000 {
    var position = large_position(u64(seed)), rng = random.new(seed)
    edit party = position.party
    party.guide.weight = rng.between(1, 9)
    for edit walker in party.walkers { walker.weight = rng.between(1, 9) }
    for edit child in party.children { child.weight = rng.between(1, 9) }
    is_too_heavy = party.crossers_left().any(crosser => party.load_of(crosser).weight > 9)
    expect bottlenecks(position).size > 0 or not is_too_heavy
    if is_too_heavy { too_heavy_for_any_ice += 1 }
  }

  expect too_heavy_for_any_ice >= 200
}
