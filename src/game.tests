import ./helpers { game_at, ice_of, move_of, traveler }
import ./party { Party }

fn new_game() -> Game {
  party = Party { guide: traveler("Ada", 2), walkers: [traveler("Mo", 4, has_stove: true)] }
  game_at(Position { ice: ice_of("5 5 / 3 1"), party })
}

test "undo puts back what was worn and melted, and who had crossed" {
  var game = new_game()
  game.play(move_of(:walker(0), "a1 b1"))
  halfway = game
  game.play(move_of(:guide, "a1 b1"))
  expect game.position.ice == ice_of("2 2 / 2 ~")

  var one_back = copy game
  one_back.undo(1)
  expect one_back == halfway

  game.undo(2)
  expect game == new_game()
}

test "a route that fails partway leaves no mark" {
  var game = new_game()
  expect game.play(move_of(:guide, "a1 a2 b2")) fails :too_thin(_, 1)
  expect game == new_game()
}

test "a game is on its bridge's plan until it takes another route, and again after an undo" {
  var game = new_game()
  game.play(game.bridge.plan[0].move)
  expect game.finding() == way_by(game.bridge.plan[1..])

  game.undo(1)
  game.play(move_of(:guide, "a2 a1 b1"))
  expect game.findings == [way_by(game.bridge.plan), :unknown]
}

test "a game is back on its bridge's plan once it has made the same crossings in another order" {
  party = Party { guide: traveler("Ada", 1), walkers: [traveler("Bo", 1), traveler("Cy", 1)] }
  var game = game_at(Position { ice: ice_of("9 9"), party })
  plan = game.bridge.plan
  game.play(plan[1].move)
  game.play(plan[0].move)
  expect game.findings == [way_by(plan), :unknown, way_by(plan[2..])]
}
