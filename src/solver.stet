// Finds a way to get everyone across, by trying every order and every route that could matter.
//
// Any stage of a search could use up all the effort, so each gets only a share. Changing a share
// changes where the game gives up, and which plans it finds.
part proofs/solver

import ./effort { Effort, TooHard }
import ./ice { Misstep, Square, is_no_thicker }
import ./outlook { Plan, bears, is_lost, is_spanning, is_to_blame, left_if_firm, may_finish }
import ./outlook { blame, may_lead_to, needs_each, plan_fails, really_lost, stays_lost }
import ./party { Crosser, is_trip_wasted, is_useful, moved }
import ./planner { Draft }
import ./position { Move, Position, Stage, can_finish, gets_everyone_across, leads_to }
import ./routes { covers, direct_routes }
import ./square_set { SquareSet }
import ./survey

const position_effort = 20  // To copy a position, and to look it up among the dead ends.

// How many squares to suspect at a time. The fewer that wear, the fewer positions there are to try.
const suspect_counts = [2, 4, 8]

// A party that's lost would be so even if the `firm` squares never wore or melted.
pub type Solution = found(plan: List<Stage>) | lost(firm: SquareSet)

// Like every search here, this fails with TooHard if the effort runs out.
pub fn solve(position: Position, edit effort: Effort) -> Solution {
  claim if succeeds and result is :found(plan) { gets_everyone_across(position, plan) }
  claim if succeeds { (result is :found(_)) == can_finish(position) }
  claim if succeeds and result is :lost(firm) { is_lost(position, firm) }
  claim if old effort == Effort() { (succeeds and result is :found(_)) == finds_plan(position) }

  solution: Solution = match seek_plan(position, edit effort) {
    :settled(answer) => answer
    :unsettled(draft) => :lost(try_suspects(position, draft, edit effort))
  }

  proof if solution is :lost(firm) { really_lost(position, firm) }
  solution
}

// Says whether `solve` finds a plan with its usual effort. That takes under half as much to tell,
// since the rest can only go to show that there's none.
pub fn finds_plan(position: Position) -> Bool {
  claim if result { can_finish(position) }

  var effort = Effort()
  attempt = seek_plan(position, edit effort) catch _ { return false }
  attempt is :settled(:found(_))
}

type Attempt = settled(Solution) | unsettled(Draft)

// Tries everything, and if that's too much, asks the planner.
fn seek_plan(position: Position, edit effort: Effort) -> Attempt {
  claim if succeeds and result is :settled(:found(plan)) { gets_everyone_across(position, plan) }
  claim if succeeds and result is :settled(:lost(firm)) { is_lost(position, firm) }

  // A third is ample for the nine bridges. Where there are too many routes to try, it leaves most
  // of the effort for the planner and the suspects.
  solution = effort.share(3, (edit third) => try_everything(position, edit third)) catch _ {
    return ask_planner(position, edit effort)
  }

  :settled(solution)
}

fn try_everything(position: Position, edit effort: Effort) -> Solution {
  plan = search(position, SquareSet(), edit effort) else return :lost(SquareSet())
  :found(plan)
}

fn ask_planner(position: Position, edit effort: Effort) -> Attempt {
  var draft = Draft(position) else fail TooHard {}

  // In a dead end the planner goes on until it's stopped, so it gets only an eighth. The rest is
  // for `try_suspects`, which can show that it is one.
  moves = effort.share(8, (edit eighth) => draft.settle(edit eighth)) catch _ { [] }
  plan = played_out(position, moves) else return :unsettled(draft)
  :settled(:found(plan))
}

// The squares where the planner had most trouble are often enough to stop the party by themselves.
// Returns the others, which may as well be firm.
fn try_suspects(position: Position, draft: Draft, edit effort: Effort) -> SquareSet {
  claim if succeeds { is_lost(position, result) }

  for count in suspect_counts {
    firm = SquareSet.on(position.ice, _ => true).minus(draft.trouble_spots(position.ice, count))
    if search(position, firm, edit effort) is none { return firm }
  }

  fail TooHard {}
}

// Returns none unless the moves are legal and get everyone across.
fn played_out(position: Position, moves: [Move]) -> List<Stage>? {
  claim if result is some(plan) { gets_everyone_across(position, plan) }

  move = moves.first() else return if position.party.is_across() { [] } else { none }
  next = position.after(move) catch _ { return none }
  [Stage { move, next }] + try played_out(next, moves[1..])
}

// Squares whose wearing is enough to stop the party, even if all the other ice stayed as it is.
pub data Blame {
  squares: List<Square>,
  is_rough: Bool,  // Some of them are only here because it was too hard to tell if they're needed.
}

// Leaves out each square that a lost party would be lost without, as far as the effort allows.
pub fn fatal_squares(position: Position, firm: SquareSet, edit effort: Effort) -> Blame {
  proved require is_lost(position, firm)
  claim is_to_blame(position, result.squares)
  claim result.is_rough or needs_each(position, result.squares)

  all = SquareSet.on(position.ice, square => position.ice.at(square) > 0)
  suspects = all.minus(firm)
  var fatal = suspects, is_rough = false
  for square in copy suspects {
    // Each square that's been kept was needed, even with more of the others wearing.
    invariant is_rough or every kept: Square {
      if fatal.has(kept) and not _rest.has(kept) {
        any tried: SquareSet {
          fatal.is_subset_except(kept, tried) and not is_lost(position, all.minus(tried))
        }
      }
    }

    // Each try gets half of what's left, so that one hard square leaves some for those after it.
    fewer = fatal.minus(SquareSet.of([square]))
    plan = effort.share(2, (edit half) => search(position, all.minus(fewer), edit half)) catch _ {
      is_rough = true
      continue
    }

    if plan is none { fatal = fewer }
  }

  squares = fatal.list()
  proof blame(position, squares, if fatal == suspects { firm } else { all.minus(fatal) })
  proof if not is_rough { each_is_needed(position, all, fatal, squares) }
  Blame { squares, is_rough }
}

// Searches for a plan, supposing that the `firm` squares never wear or melt.
fn search(position: Position, firm: SquareSet, edit effort: Effort) -> List<Stage>? {
  claim if succeeds and firm.is_empty() and result is some(plan) {
    gets_everyone_across(position, plan)
  }

  claim if succeeds { (result is none) == is_lost(position, firm) }

  var dead_ends = Set<Position>()
  finish(position, firm, edit dead_ends, edit effort)
}

fn finish(
  position: Position,
  firm: SquareSet,
  edit dead_ends: Set<Position>,
  edit effort: Effort,
) -> List<Stage>? {
  proved require every dead_end in dead_ends { is_lost(dead_end, firm) }
  claim every dead_end in dead_ends { is_lost(dead_end, firm) }
  claim if succeeds and firm.is_empty() and result is some(plan) {
    gets_everyone_across(position, plan)
  }

  claim if succeeds {
    if result is some(plan) { may_finish(position, firm, plan) } else { is_lost(position, firm) }
  }

  if position.party.is_across() { return [] }
  if dead_ends.has(position) or survey.has_bottleneck(position, firm, edit effort) { return none }
  crossers = position.party.useful_crossers()
  for at, crosser in crossers {
    invariant every tried in crossers[..at] { always_loses(position, firm, tried) }

    routes = direct_routes(position, crosser, edit effort)
    for i, route in routes {
      // A route is only passed over once it's known to lose.
      invariant every tried in routes[..i] { loses(position, firm, Move { crosser, route: tried }) }

      effort.spend(position_effort + route.size)
      move = Move { crosser, route }
      next = advance(position, move, firm) else continue
      if finish(next, firm, edit dead_ends, edit effort) is some(rest) {
        return [Stage { move, next }] + rest
      }

      proof best_outcome_is_lost(position, firm, move, next)
    }

    proof other_routes_lose(position, firm, crosser, routes)
  }

  proof nothing_else_helps(position, firm)
  dead_ends.add(position)
  none
}

// Makes a move along a direct route. Returns none if the stove melts it from under its own carrier.
fn advance(position: Position, move: Move, firm: SquareSet) -> Position? {
  claim if firm.is_empty() and result is some(next) { leads_to(position, move, next) }
  claim if result is some(next) and is_spanning(position, move) {
    may_lead_to(position, firm, move, next)
  }

  claim every outcome: Position {
    if may_lead_to(position, firm, move, outcome) {
      result is some(next) and is_thinned(outcome, next)
    }
  }

  if firm.is_empty() {
    return position.after(move) catch e {
      if e is Misstep(:too_thin(_, _)) { return none }
      panic("a direct route keeps the other rules")
    }
  }

  load = position.party.load_of(move.crosser)
  var ice = position.ice
  for i, step in move.route {
    invariant every square: Square {
      ice.at(square) == left_if_firm(position.ice, firm, load, move.route[..i], square)
    }

    invariant bears(position.ice, firm, load, move.route[..i])

    if ice.at(step) < load.weight { return none }
    ice.step_on(load, step)
    for square in SquareSet.of([step]).spread(1).intersection(firm) {
      invariant every other: Square {
        if _rest.has(other) {
          firm.has(other)
        } else {
          ice.at(other) == left_if_firm(position.ice, firm, load, move.route[..=i], other)
        }
      }

      ice.restore(square, position.ice)
    }
  }

  party = position.party.after_crossing(move.crosser) catch _ { panic("the crosser is free to go") }
  Position { ice, party }
}
