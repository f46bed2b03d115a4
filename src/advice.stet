// Decides what a hint suggests.
import ./effort { Effort, glancing_effort }
import ./finding { way_by }
import ./game { Game, is_taken_back }
import ./judging { judge }
import ./outlook { blamed_is_lost, is_lost, really_lost, stays_lost }
import ./position { Stage, can_finish, gets_everyone_across }
import ./solver
import ./square_set { SquareSet }

// A hint has five seconds, and a hard position takes about an eighth of a second to judge. A game
// with no wasted trip has at most 13 crossings, so it never needs this many.
const max_positions_passed = 16

// A hint names only the first crossing of a plan to follow.
pub type Advice = follow(plan: List<Stage>) | take_back(count: Size, stops_short: Bool) | rest

// Suggests the way that the game remembers, or else one that a search finds. In a dead end, it goes
// back to where the game `knows_way`. Fails with TooHard if it can't tell which this is.
pub fn advise(game: Game) -> Advice {
  claim if game.position.party.is_across() { succeeds and result == :rest }
  claim if game.finding() is :way(known) and not game.position.party.is_across() {
    succeeds and result is :follow(plan) and plan == known
  }

  claim if succeeds {
    (result is :take_back(_, _)) == not can_finish(game.position)
  }

  claim if game.finding() is :dead_end(_) { succeeds and result is :take_back(_, _) }

  claim if succeeds and result == :rest { game.position.party.is_across() }

  // A crossing that it suggests is legal, and strands nobody.
  claim if succeeds and result is :follow(plan) {
    plan.size > 0 and gets_everyone_across(game.position, plan)
  }

  claim if succeeds and result is :follow(_) { knows_way(game, game.turns.size) }

  // It never goes back past a position with a known way across. It stops at one, unless it has run
  // out of positions that it may pass, and then it says so. It never stops where the game warned.
  claim if succeeds and result is :take_back(count, stops_short) {
    kept = game.turns.size - count
    1 <= count <= game.turns.size
      and (every later in kept + 1..game.turns.size { may_pass(game, later) })
      and game.findings[kept] is not :dead_end(_)
      and stops_short != knows_way(game, kept)
      and (knows_way(game, kept) or count > max_positions_passed)
  }

  proof if game.finding() is :dead_end(warning) { blamed_is_lost(game.position, warning.squares) }
  if game.position.party.is_across() {
    prove gets_everyone_across(game.position, [])
    return :rest
  }

  match game.finding() {
    :way(plan) => return :follow(plan)
    :dead_end(_) => {}
    :unknown => {
      var effort = Effort()
      if solver.solve(game.position, edit effort) is :found(plan) { return :follow(plan) }
    }
  }

  var made = early_dead_end(game) - 1
  for passed in 0..max_positions_passed {
    invariant 0 <= made < game.turns.size - passed

    // No position that it has gone back past has a known way across.
    invariant every later in made + 1..game.turns.size { may_pass(game, later) }
    invariant game.findings[made] is not :dead_end(_)

    if knows_way(game, made) {
      return :take_back(game.turns.size - made, stops_short: false)
    }

    made -= 1
  }

  :take_back(game.turns.size - made, stops_short: not knows_way(game, made))
}

// Says whether the game would know a way across, if it stood after its first `made` crossings.
pub fn knows_way(game: Game, made: Size) -> Bool {
  require made <= game.turns.size
  claim if result { can_finish(game.position_after(made)) }

  game.findings[made] is :way(_) or solver.finds_plan(game.position_after(made))
}

// Says that after `made` crossings there was no way across, or none that the game can find.
pub spec fn may_pass(game: Game, made: Size) -> Bool {
  not can_finish(game.position_after(made)) or not knows_way(game, made)
}

// Returns a number of crossings from which on a lost game was lost. It's the first such number,
// unless a quick search couldn't tell. Every position after a dead end is one, so this can bisect.
fn early_dead_end(game: Game) -> Size {
  proved require not can_finish(game.position)
  claim 1 <= result <= game.turns.size and game.findings[result - 1] is not :dead_end(_)
  claim every made in result..=game.turns.size { not can_finish(game.position_after(made)) }

  var hopeful = 0, lost = game.turns.size
  while lost - hopeful > 1 {
    middle = (hopeful + lost) / 2
    if glance(game, middle) is some(firm) {
      proof lost_from_then_on(game, middle, firm)
      lost = middle
    } else {
      hopeful = middle
    }
  }

  lost
}

// Returns none unless a warning or a quick search shows that the party was lost after `made`
// crossings, even with these squares firm.
fn glance(game: Game, made: Size) -> SquareSet? {
  require made <= game.turns.size
  claim if result is some(firm) {
    is_lost(game.position_after(made), firm)
  } else {
    game.findings[made] is not :dead_end(_)
  }

  if game.findings[made] is :dead_end(warning) {
    proof blamed_is_lost(game.position_after(made), warning.squares)
    return SquareSet()
  }

  var effort = Effort(glancing_effort)
  solution = solver.solve(game.position_after(made), edit effort) catch _ { return none }
  if solution is :lost(firm) { firm } else { none }
}

proof fn lost_from_then_on(game: Game, made: Size, firm: SquareSet) {
  require made <= game.turns.size, is_lost(game.position_after(made), firm)
  claim every later in made..=game.turns.size { not can_finish(game.position_after(later)) }
  decreases game.turns.size - made

  really_lost(game.position_after(made), firm)
  if game.turns.get(made) is some(turn) {
    stays_lost(turn.before, firm, turn.move, game.position_after(made + 1))
    lost_from_then_on(game, made + 1, firm)
  }
}

// Undo fewer crossings than a hint says, and the game warns or says that it can't tell. Nor does a
// hint there suggest a crossing.
pub proof fn hint_passes_no_way_out(game: Game, earlier: Game) {
  require is_taken_back(earlier, game)
  claim if advise(game) returns :take_back(count, _) {
    if game.turns.size - earlier.turns.size < count {
      (if judge(earlier) returns finding { finding is not :way(_) })
        and not (advise(earlier) returns :follow(_))
    }
  }

  made = earlier.turns.size
  prove earlier.position_after(made) == game.position_after(made)
  prove if advise(game) returns :take_back(count, _) {
    if game.turns.size - made < count { may_pass(game, made) }
  }
}

// The game never calls this. It states that following the hints gets everyone over, from the start
// of any bridge or from any suggested crossing, in no more crossings than the first plan has.
pub fn hints_get_everyone_over(take game: Game) -> Bool {
  claim if (old game).turns.is_empty() or advise(old game) returns :follow(_) {
    succeeds and result
  }

  :follow(first) = advise(game) else return game.position.party.is_across()
  game.remember(way_by(first))
  for made in 0..first.size {
    invariant game.finding() is :way(rest) and rest == first[made..]

    :follow(plan) = advise(game) else return game.position.party.is_across()
    game.remember(way_by(plan))
    game.play(plan[0].move)
  }

  game.position.party.is_across()
}
