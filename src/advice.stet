// Decides what a hint suggests.
import ./bridge { Bridge, rest_of_plan_works }
import ./effort { Effort }
import ./game { Game }
import ./ice { squares_settle_ice }
import ./position { Move, Position, can_finish, leads_to }
import ./solver

pub type Advice =
  | cross(Move)
  | take_back(count: Size, is_rough: Bool)  // If it's rough, fewer might do.
  | rest

// Fails with TooHard if it can't tell whether they can still get across.
pub fn advise(game: Game) -> Advice {
  claim if game.position.party.is_across() { succeeds and result == :rest }
  claim if game.is_on_plan() and not game.position.party.is_across() {
    succeeds
      and game.bridge.plan.get(game.turns.size) is some(stage)
      and result == :cross(stage.move)
  }

  claim if succeeds {
    (result is :take_back(_, _)) == not can_finish(game.position)
  }

  claim if succeeds and result == :rest { game.position.party.is_across() }

  // A crossing that it suggests is legal, and strands nobody.
  claim if succeeds and result is :cross(move) {
    any next: Position { leads_to(game.position, move, next) and can_finish(next) }
  }

  // It takes back enough crossings to get out of a dead end, and no more.
  claim if succeeds and result is :take_back(count, is_rough) {
    kept = game.turns.size - count
    1 <= count <= game.turns.size
      and can_finish(game.turns[kept].before)
      and (is_rough
        or every later in kept + 1..game.turns.size { not can_finish(game.turns[later].before) })
  }

  if game.position.party.is_across() { return :rest }
  if game.is_on_plan() {
    proof rest_of_plan_works(game.bridge, game.turns.size)
    proof rest_of_plan_works(game.bridge, game.turns.size + 1)
    return :cross(game.bridge.plan[game.turns.size].move)
  }

  var effort = Effort()
  if solver.solve(game.position, edit effort) is :found(plan) { return :cross(plan[0].move) }

  var made = game.turns.size - 1, has_doubts = false
  while not game.was_on_plan(made) {
    earlier = game.turns[made].before
    is_way_out = effort.share(
      2,
      (edit half) => solver.solve(earlier, edit half) is :found(_),
    ) catch _ {
      has_doubts = true
      false
    }

    if is_way_out { break }
    made -= 1
  }

  :take_back(game.turns.size - made, has_doubts)
}

// The game never calls this. It states that following the hints from the start of any bridge gets
// everyone over, in no more crossings than its plan has.
pub fn hints_get_everyone_over(bridge: Bridge) -> Bool {
  claim succeeds and result

  var game = Game(bridge)
  for made in 0..bridge.plan.size {
    invariant game.bridge == bridge and game.turns.size == made and game.is_on_plan()

    :cross(move) = advise(game) else return game.position.party.is_across()
    proof rest_of_plan_works(bridge, made)
    game.play(move)
    proof squares_settle_ice(game.position.ice, bridge.plan[made].next.ice)
  }

  proof rest_of_plan_works(bridge, bridge.plan.size)
  game.position.party.is_across()
}
