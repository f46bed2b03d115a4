import ./helpers { ice_of, large_position, move_of, plan_from, route_of, small_position, traveler }
import ./model
import ./party { Party }

fn order_of(map: Str, party: Party) -> List<Text>? {
  plan_from(Position { ice: ice_of(map), party })
    .map(plan => plan.map(stage => party.name_of(stage.move.crosser)))
}

test "the heavier child goes first, and the guide comes back" {
  party = Party { guide: traveler("Ada", 2), children: [traveler("Pip", 1), traveler("Kit", 2)] }
  expect order_of("6 6", party) == ["Ada with Kit", "Ada", "Ada with Pip"]
  expect order_of("6 5", party) is none
}

test "a heavy stove has to wait for a light walker" {
  party = Party { guide: traveler("Ada", 3), walkers: [traveler("Mo", 4, has_stove: true)] }
  expect order_of("4 4 / 3 3", party) == ["Ada", "Mo"]
}

test "it finds a way exactly when a player who tries everything does" {
  set_time_limit(120s)
  var solved = 0, stuck = 0
  for seed in 0..600 {
    position = small_position(u64(seed))
    can_finish = model.can_finish(position, limit: 8000) else continue
    expect (seed, plan_from(position) is not none) == (seed, can_finish)
    if can_finish { solved += 1 } else { stuck += 1 }
  }

  // The model gives up on thick ice, so make sure that it judged plenty of each kind.
  expect solved >= 200 and stuck >= 100
}

test "with too little effort it gives up, and never answers wrongly" {
  var given_up = 0
  for seed in 0..300 {
    position = small_position(u64(seed))
    var effort = Effort(seed)
    solution = solve(position, edit effort) catch _ {
      given_up += 1
      continue
    }

    expect (seed, solution is :lost(_)) == (seed, plan_from(position) is none)
  }

  expect 50 <= given_up <= 250
}

test "squares that are too hard to narrow down are all blamed" {
  party = Party { guide: traveler("Ada", 2), children: [traveler("Kit", 2), traveler("Jo", 2)] }
  position = Position { ice: ice_of("9 6 9"), party }
  var plenty = Effort(), little = Effort(1)
  expect solve(position, edit plenty) == :lost(SquareSet())
  expect fatal_squares(position, SquareSet(), edit plenty)
    == Blame { squares: route_of("b1"), is_rough: false }
  expect fatal_squares(position, SquareSet(), edit little)
    == Blame { squares: route_of("a1 b1 c1"), is_rough: true }
}

test "the largest bridge, with far too many routes to try, is crossed" {
  row = "9 9 9 9 9 9 9 9 9 9"
  party = Party {
    guide: traveler("Ada", 2, stride: 3, has_stove: true),
    walkers: [traveler("Bo", 5, stride: 2), traveler("Cy", 4), traveler("Di", 3, stride: 3)],
    children: [1, 2, 2, 1].map(weight => traveler("Kid", weight, stride: 2)),
  }

  position = Position { ice: ice_of([row, row, row, row, row, row].join("/")), party }
  var for_search = Effort(1_000_000), for_solve = Effort(1_000_000)
  expect search(position, SquareSet(), edit for_search) fails TooHard {}
  expect solve(position, edit for_solve) is :found(plan) and plan.size == 10
}

test "a guess that breaks a rule, or leaves someone behind, isn't believed" {
  party = Party { guide: traveler("Ada", 2), walkers: [traveler("Bo", 4)] }
  position = Position { ice: ice_of("4"), party }
  (ada, bo) = (move_of(:guide, "a1"), move_of(:walker(0), "a1"))
  expect played_out(position, [bo, ada]) is not none
  expect played_out(position, [ada, bo]) is none and played_out(position, [bo]) is none
}

test "a dead end that's too large to search in full is found from the planner's trouble" {
  party = Party { guide: traveler("Ada", 2), children: [traveler("Kit", 2), traveler("Jo", 2)] }
  rows = ["9 9 9 9 9 9 ~ 9", "9 9 9 9 9 9 6 9", "9 9 9 9 9 9 ~ 9", "9 9 9 9 9 9 ~ 9"]
  position = Position { ice: ice_of(rows.join("/")), party }
  var for_search = Effort(1_000_000), for_solve = Effort(1_000_000)
  expect search(position, SquareSet(), edit for_search) fails TooHard {}
  :lost(firm) = solve(position, edit for_solve) else panic("g2 can't last")
  expect fatal_squares(position, firm, edit for_solve)
    == Blame { squares: route_of("g2"), is_rough: false }
}

test "it says that it finds a plan just when it does" {
  set_time_limit(120s)
  for seed in 0..100 {
    position = large_position(u64(seed))
    var effort = Effort()
    is_found = (solve(position, edit effort) is :found(_)) catch _ { false }
    expect (seed, finds_plan(position)) == (seed, is_found)
  }
}
