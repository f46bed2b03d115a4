// Decides what a hint suggests.
import ./game { Game }
import ./position { Move, Position, can_finish, leads_to }
import ./solver

pub type Advice = cross(Move) | take_back(count: Size) | rest

pub fn advise(game: Game) -> Advice {
  claim (result is :take_back(_)) == not can_finish(game.position)
  claim if result == :rest { game.position.party.is_across() }

  // A crossing that it suggests is legal, and strands nobody.
  claim if result is :cross(move) {
    any next: Position { leads_to(game.position, move, next) and can_finish(next) }
  }

  // It takes back enough crossings to get out of a dead end, and no more.
  claim if result is :take_back(count) {
    kept = game.turns.size - count
    1 <= count <= game.turns.size
      and can_finish(game.turns[kept].before)
      and every later in kept + 1..game.turns.size { not can_finish(game.turns[later].before) }
  }

  if solver.solve(game.position) is some(plan) {
    stage = plan.first() else return :rest
    return :cross(stage.move)
  }

  last_chance = game.turns.find_last_where(turn => solver.solve(turn.before) is not none)
    else panic("every bridge can be crossed from its start")
  :take_back(game.turns.size - last_chance)
}
