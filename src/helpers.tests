import random
import ./bridge { Bridge }
import ./effort { Effort }
import ./game { Game }
import ./ice { Ice, Square, Stride, max_length, max_width }
import ./party { Crosser, Party, Traveler, Weight }
import ./position { Move, Position, Stage }
import ./routes { direct_routes }
import ./solver

pub const thin_channel = """
  title Thin Channel
  story Who goes first?
  guide Ada 2 1
  walker Mo 3 1 stove
  child Pip 1 1
  ice 4 5 3 ~
  ice 5 6 6 5
  cross mo a2 b2 c2 d2

  """

// Reads a map whose rows are separated by slashes.
pub fn ice_of(map: Str) -> Ice { Ice.parse(map.replace("/", "\n")) else panic("a bad map") }

pub fn route_of(names: Str) -> List<Square> {
  names.words().map(name => Square.parse(name) else panic("a bad square"))
}

pub fn move_of(crosser: Crosser, route: Str) -> Move { Move { crosser, route: route_of(route) } }

pub fn traveler(
  name: Str,
  weight: Weight,
  stride: Stride = 1,
  has_stove: Bool = false,
) -> Traveler {
  Traveler { name, weight, stride, has_stove }
}

pub fn plan_from(position: Position) -> List<Stage>? {
  var effort = Effort()
  solution = solver.solve(position, edit effort) catch _ { panic("too hard") }
  if solution is :found(plan) { plan } else { none }
}

pub fn game_at(start: Position) -> Game {
  plan = plan_from(start) else panic("a bridge that can't be crossed")
  Game(Bridge("Test", none, start, plan))
}

// Makes crossings at random, some with a detour, until nobody finds a route.
pub fn wander(edit game: Game, edit rng: random.Rng) {
  for _ in 0..rng.below(12) {
    if game.position.party.is_across() { return }
    crosser = rng.choice(game.position.party.crossers_left() + [:guide]) else panic("not empty")
    var effort = Effort()
    var route = rng.choice(direct_routes(game.position, crosser, edit effort)) else continue
    if rng.chance(0.3) { route.insert(0, route[0]) }
    game.play(Move { crosser, route }) catch _ {}
    if game.turns.size > 0 and rng.chance(0.1) { game.undo(1) }
  }
}

// Returns a position on a bridge of at most 9 squares, which a slow model can search in full.
pub fn small_position(seed: u64) -> Position {
  var rng = random.new(seed)
  (length, width) = rng.choice([(3, 1), (3, 2), (4, 2), (3, 3), (2, 3)]) else panic("not empty")
  random_position(edit rng, length, width)
}

// Returns a position on a bridge of any size.
pub fn large_position(seed: u64) -> Position {
  var rng = random.new(seed)
  (length, width) = (rng.between(1, max_length), rng.between(1, max_width))
  random_position(edit rng, length, width)
}

fn random_position(edit rng: random.Rng, length: Int, width: Int) -> Position {
  thickest = rng.between(4, 9)
  var map = ""
  for _ in 0..width {
    for _ in 0..length {
      map.add("{if rng.chance(0.1) { 0 } else { rng.between(thickest - 3, thickest) }} ")
    }

    map.add("\n")
  }

  var party = Party { guide: random_traveler(edit rng, 3) }
  for _ in 0..rng.below(4) { party.walkers.push(random_traveler(edit rng, 5)) }
  for _ in 0..rng.below(3) { party.children.push(random_traveler(edit rng, 2)) }
  Position { ice: ice_of(map), party }
}

fn random_traveler(edit rng: random.Rng, heaviest: Weight) -> Traveler {
  Traveler {
    name: "T{rng.below(1000)}",
    weight: rng.between(1, heaviest),
    stride: rng.choice([1, 1, 1, 2, 2, 3]) else panic("not empty"),
    has_stove: rng.chance(0.25),
    bank: if rng.chance(0.15) { :east } else { :west },
  }
}
