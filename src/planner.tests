import ./helpers { ice_of, plan_from, small_position, traveler }
import ./party { Party }

// Returns none if it gives up. Fails the test if its moves don't get everyone across.
fn drafted(start: Position) -> List<Text>? {
  var draft = try Draft(start), effort = Effort(100_000), position = start
  moves = draft.settle(edit effort) catch _ { return none }
  for move in moves {
    position = position.after(move) catch _ { panic("an illegal move") }
  }

  expect position.party.is_across()
  moves.map(move => start.party.name_of(move.crosser))
}

test "a heavy stove waits for a light guide, though the heaviest is tried first" {
  party = Party { guide: traveler("Ada", 3), walkers: [traveler("Mo", 4, has_stove: true)] }
  expect drafted(Position { ice: ice_of("4 4 / 3 3"), party }) == ["Ada", "Mo"]
}

test "there's no draft for someone who has no route" {
  expect Draft(Position { ice: ice_of("9 1 9"), party: Party { guide: traveler("Ada", 2) } })
    is none
}

test "it finds nearly every plan that trying all the routes does" {
  var found = 0, missed = 0
  for seed in 0..1000 {
    position = small_position(u64(seed))
    if plan_from(position) is none { continue }
    if drafted(position) is none { missed += 1 } else { found += 1 }
  }

  expect found >= 500 and missed <= 5
}
