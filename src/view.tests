import ./helpers { game_at, ice_of, move_of, traveler }
import ./position { Position }

fn new_game() -> Game {
  party = Party {
    guide: traveler("Ada", 2, stride: 2),
    walkers: [traveler("Mo", 4, has_stove: true)],
    children: [traveler("Kit", 2)],
  }

  game_at(Position { ice: ice_of("5 4 / 3 ~ / 4 9"), party })
}

test "the map shows the ice that's left, and what the last crossing touched" {
  var game = new_game()
  expect map(game)
    == [" west    a   b   east", "   1 ##  5   4  ##", "   2 ##  3   ~  ##", "   3 ##  4   9  ##"]

  game.play(move_of(:walker(0), "a1 b1"))
  expect map(game) == [
    " west    a   b   east",
    "   1 ## (3) (2) ##",
    "   2 ##  2'  ~  ##",
    "   3 ##  4   9  ##",
    "   (n) just stepped on   n' just melted",
  ]
}

test "the roster states what each step removes, alone and hand in hand" {
  var game = new_game()
  game.play(move_of(:walker(0), "a1 b1"))
  expect roster(game.position.party) == [
    "                  weight  wear  stride",
    "   Ada  waiting        2     1       2  guide",
    "   Mo   across         4     2       1  has the stove",
    "   Kit  waiting        2     1       1  child",
    "        with Ada       4     2       1",
  ]
}
