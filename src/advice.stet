// Decides what a hint suggests.
import ./game { Game }
import ./position { Move, Position, can_finish, leads_to }
import ./solver

pub type Advice = cross(Move) | take_back(count: Size) | rest

pub fn advise(game: Game) -> Advice {
  claim (result is :take_back(_)) == not can_finish(game.position)
  claim if result == :rest { game.position.party.is_across() }

  // A crossing that it suggests is legal, and strands nobody.
  claim if result is :cross(move) {
    any next: Position { leads_to(game.position, move, next) and can_finish(next) }
  }

  // It takes back enough crossings to get out of a dead end, and no more.
  claim if result is :take_back(count) {
    left = game.turns.size - count
    1 <= count <= game.turns.size
      and can_finish(game.turns[left].before)
      and every later in left + 1..game.turns.size { not can_finish(game.turns[later].before) }
  }

  if game.position.party.is_across() { return :rest }
  if game.is_on_plan() { return :cross(game.bridge.plan[game.turns.size].move) }
  if solver.solve(game.position) is some(plan) { return :cross(plan[0].move) }

  var kept = game.turns.size - 1
  while not game.was_on_plan(kept) and solver.solve(game.turns[kept].before) is none { kept -= 1 }
  :take_back(game.turns.size - kept)
}
