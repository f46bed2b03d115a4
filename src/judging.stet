// Decides whether to warn: finds out if the party can still get across, and if not, what stops it.
import ./effort { Effort, narrowing_effort }
import ./finding { Finding, way_by }
import ./game { Game }
import ./outlook { blamed_is_lost, needs_each }
import ./position { Position, can_finish }
import ./session { Session, has_only_learned }
import ./solver
import ./survey
import ./warning { Warning }

// Judges a position by itself. It's unknown if the effort runs out.
//
// Counting the spare ice finds most bottlenecks, and says why. It takes a search to find those that
// come of the stove's melting, of the order of the guide's trips, or of several places together.
pub fn judge_afresh(position: Position) -> Finding {
  claim result.is_true_of(position)

  // There's a warning exactly when no moves, in any order and by any routes, get everyone across.
  claim if result != :unknown { (result is :dead_end(_)) == not can_finish(position) }
  claim if result is :way(_) { solver.finds_plan(position) }

  // It names just the bottlenecks that counting finds, or else no square that could be left out.
  claim if result is :dead_end(found) and survey.bottlenecks(position) returns necks {
    if necks.is_empty() {
      found.basis == :rough or needs_each(position, found.squares)
    } else {
      found.squares == necks.flat_map(neck => neck.squares)
    }
  }

  necks = survey.bottlenecks(position) catch _ { return :unknown }
  if not necks.is_empty() { return :dead_end(warning.counted(position, necks)) }

  var effort = Effort()
  solution = solver.solve(position, edit effort) catch _ { return :unknown }
  firm = match take solution {
    :found(plan) => return way_by(plan)
    :lost(firm) => firm
  }

  effort = Effort(narrowing_effort)
  solver.Blame { squares, is_rough } = solver.fatal_squares(position, firm, edit effort)
  :dead_end(Warning { squares, basis: if is_rough { :rough } else { :narrowed } })
}

// Judges where a game stands, with the help of what it remembers. A remembered way needs no
// judging, but a remembered warning is a last resort, since a new one can say more.
pub fn judge(game: Game) -> Finding {
  claim result.is_true_of(game.position) and result.keeps(game.finding())
  claim if can_finish(game.position) { result is not :dead_end(_) }
  claim if result is :way(_) {
    game.finding() is :way(_) or solver.finds_plan(game.position)
  }

  claim if game.finding() is not :way(_) and judge_afresh(game.position) returns fresh {
    result == if fresh == :unknown { game.finding() } else { fresh }
  }

  proof if game.finding() is :dead_end(kept) { blamed_is_lost(game.position, kept.squares) }
  if game.finding() is :way(_) { return game.finding() }
  fresh = judge_afresh(game.position)
  if fresh == :unknown { game.finding() } else { fresh }
}

pub spec fn remembers_any_warning(game: Game, finding: Finding) -> Bool {
  finding is not :dead_end(_) or game.finding() == finding
}

// Judges the open game, and remembers any warning. A way across that it finds isn't remembered,
// since the player hasn't been told of it until they ask for a hint.
pub fn judge_and_remember(edit session: Session) -> Finding {
  claim has_only_learned(session, old session) and remembers_any_warning(session.game(), result)
  claim result is :dead_end(_) or session == old session
  claim if judge(session.game()) returns finding { result == finding }

  finding = judge(session.game())
  if finding is :dead_end(_) { session.remember(finding) }
  finding
}
