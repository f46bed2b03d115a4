import ./helpers { ice_of, move_of, traveler }

fn family_on(map: Str) -> Position {
  party = Party {
    guide: traveler("Ada", 2, stride: 2),
    walkers: [traveler("Bo", 3)],
    children: [traveler("Pip", 1), traveler("Kit", 2, stride: 3)],
  }

  Position { ice: ice_of(map), party }
}

test "the guide goes back for the second child" {
  var position = family_on("9 9 9")
  for move in [
    move_of(:guide_with(1), "b1"),
    move_of(:walker(0), "a1 b1 c1"),
    move_of(:guide, "c1 a1"),
    move_of(:guide_with(0), "a1 b1 c1"),
  ] {
    expect not position.party.is_across()
    position = position.after(move)
  }

  expect position.party.is_across()
  expect position.ice == ice_of("6 5 6")
}

test "a guide and a child weigh their sum, and go at the shorter stride" {
  expect family_on("9 2 9").after(move_of(:guide_with(0), "a1 b1 c1")) fails :too_thin(_, 2)
  expect family_on("9 9 9").after(move_of(:guide_with(0), "a1 c1")) fails :too_far(_, _)
  expect family_on("9 9 9").after(move_of(:guide_with(1), "a1")) fails :stops_short(_)
}

test "only the guide goes back, and a child has to wait for that" {
  position =
    family_on("9 9 9").after(move_of(:walker(0), "a1 b1 c1")).after(move_of(:guide_with(1), "b1"))

  expect position.after(move_of(:walker(0), "c1 b1 a1")) fails :already_across("Bo")
  expect position.after(move_of(:guide_with(1), "b1")) fails :already_across("Kit")
  expect position.after(move_of(:guide_with(0), "a1 b1 c1")) fails :guide_is_across
}

test "a guide with the stove still melts the ice with a child in hand" {
  party = Party { guide: traveler("Ada", 1, has_stove: true), children: [traveler("Pip", 1)] }
  position = Position { ice: ice_of("5 / 5"), party }
  expect position.after(move_of(:guide_with(0), "a1")).ice == ice_of("4 / 4")
}
