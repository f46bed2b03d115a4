// Decides what a hint suggests.
import ./bridge { Bridge, rest_of_plan_works }
import ./effort { Effort, glancing_effort }
import ./game { Game }
import ./ice { squares_settle_ice }
import ./position { Move, Position, can_finish, leads_to }
import ./solver

// A hint has five seconds, and a hard position takes about an eighth of a second to judge. A game
// with no wasted trip has at most 13 crossings, so it never needs this many.
const max_positions_judged = 16

pub type Advice = cross(Move) | take_back(count: Size) | rest

// Fails with TooHard if it can't tell whether they can still get across.
pub fn advise(game: Game) -> Advice {
  claim if game.position.party.is_across() { succeeds and result == :rest }
  claim if game.is_on_plan() and not game.position.party.is_across() {
    succeeds
      and game.bridge.plan.get(game.turns.size) is some(stage)
      and result == :cross(stage.move)
  }

  claim if succeeds { (result is :take_back(_)) == not can_finish(game.position) }

  claim if succeeds and result == :rest { game.position.party.is_across() }

  // A crossing that it suggests is legal, and strands nobody.
  claim if succeeds and result is :cross(move) {
    any next: Position { leads_to(game.position, move, next) and can_finish(next) }
  }

  // It never goes back past a position with a known way across. It stops at one, unless it has run
  // out of positions that it may judge.
  claim if succeeds and result is :take_back(count) {
    kept = game.turns.size - count
    1 <= count <= game.turns.size
      and (every later in kept + 1..game.turns.size { not knows_way(game, later) })
      and (knows_way(game, kept) or count > max_positions_judged)
  }

  if game.position.party.is_across() { return :rest }
  if game.is_on_plan() {
    proof rest_of_plan_works(game.bridge, game.turns.size)
    proof rest_of_plan_works(game.bridge, game.turns.size + 1)
    return :cross(game.bridge.plan[game.turns.size].move)
  }

  var effort = Effort()
  if solver.solve(game.position, edit effort) is :found(plan) { return :cross(plan[0].move) }

  var made = early_dead_end(game) - 1
  for _ in 0..max_positions_judged {
    if knows_way(game, made) { break }
    made -= 1
  }

  :take_back(game.turns.size - made)
}

// Says whether the game would know a way across, if it stood after its first `made` crossings.
fn knows_way(game: Game, made: Size) -> Bool {
  require made <= game.turns.size
  claim if result { can_finish(game.position_after(made)) }

  game.was_on_plan(made) or solver.finds_plan(game.position_after(made))
}

// Returns a number of crossings from which on a lost game was lost. It's the first such number,
// unless a quick search couldn't tell. Every position after a dead end is one, so this can bisect.
fn early_dead_end(game: Game) -> Size {
  proved require not can_finish(game.position)
  claim 1 <= result <= game.turns.size
  claim every made in result..=game.turns.size { not can_finish(game.position_after(made)) }

  var hopeful = 0, lost = game.turns.size
  while lost - hopeful > 1 {
    middle = (hopeful + lost) / 2
    var effort = Effort(glancing_effort)
    is_lost = (solver.solve(game.position_after(middle), edit effort) is :lost(_)) catch _ { false }
    if is_lost { lost = middle } else { hopeful = middle }
  }

  lost
}

// The game never calls this. It states that following the hints from the start of any bridge gets
// everyone over, in no more crossings than its plan has.
pub fn hints_get_everyone_over(bridge: Bridge) -> Bool {
  claim succeeds and result

  var game = Game(bridge)
  for made in 0..bridge.plan.size {
    invariant game.bridge == bridge and game.turns.size == made and game.is_on_plan()

    :cross(move) = advise(game) else return game.position.party.is_across()
    proof rest_of_plan_works(bridge, made)
    game.play(move)
    proof squares_settle_ice(game.position.ice, bridge.plan[made].next.ice)
  }

  proof rest_of_plan_works(bridge, bridge.plan.size)
  game.position.party.is_across()
}
