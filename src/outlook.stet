// What it means that the party is lost, and that it's lost on account of certain squares.
//
// To lay the blame on some squares, suppose that all the others are `firm`: they never wear or
// melt. The rules are otherwise the same, but that ice may also thin by itself between crossings.
// That helps nobody, and makes every real plan a plan here too, whichever squares are firm.
part proofs/outlook

import ./ice { Ice, Load, Square, is_same_size, left_after, spans }
import ./party { may_set_out, moved, weighed }
import ./position { Move, Position, Stage, can_finish, gets_everyone_across, leads_to }
import ./square_set { SquareSet }

pub spec fn left_if_firm(
  ice: Ice,
  firm: SquareSet,
  load: Load,
  steps: [Square],
  square: Square,
) -> Int {
  if firm.has(square) { ice.at(square) } else { left_after(ice, load, steps, square) }
}

pub spec fn bears(ice: Ice, firm: SquareSet, load: Load, route: [Square]) -> Bool {
  every i in 0..route.size {
    left_if_firm(ice, firm, load, route[..i], route[i]) >= load.weight
  }
}

// Says that the move's route goes from bank to bank in its crosser's stride.
pub spec fn is_spanning(position: Position, move: Move) -> Bool {
  party = position.party
  party.has(move.crosser)
    and spans(position.ice, weighed(party, move.crosser), party.start_of(move.crosser), move.route)
}

pub spec fn may_lead_to(position: Position, firm: SquareSet, move: Move, next: Position) -> Bool {
  if not may_set_out(position.party, move.crosser) { return false }
  load = weighed(position.party, move.crosser)
  is_spanning(position, move)
    and bears(position.ice, firm, load, move.route)
    and next.party == moved(position.party, move.crosser)
    and is_same_size(next.ice, position.ice)
    and every square: Square {
      next.ice.at(square) <= left_if_firm(position.ice, firm, load, move.route, square)
    }
}

pub spec fn may_finish(start: Position, firm: SquareSet, stages: [Stage]) -> Bool {
  stage = stages.first() else return start.party.is_across()
  may_lead_to(start, firm, stage.move, stage.next) and may_finish(stage.next, firm, stages[1..])
}

// Any number of moves, which a List couldn't hold.
pub spec data Plan { stages: List<Stage> }

// Says that no moves, in any order and by any routes, get everyone across.
pub spec fn is_lost(position: Position, firm: SquareSet) -> Bool {
  opaque
  every plan: Plan { not may_finish(position, firm, plan.stages) }
}

// Says that the party would be lost even if no ice but this ever wore or melted.
pub spec fn is_to_blame(position: Position, squares: [Square]) -> Bool {
  every firm: SquareSet {
    if (every square in squares { not firm.has(square) }) { is_lost(position, firm) }
  }
}

// Says that the blame can't be laid on these squares with any one of them left out.
pub spec fn needs_each(position: Position, squares: [Square]) -> Bool {
  every square in squares {
    not is_to_blame(position, squares.filter(other => other != square))
  }
}

// A party that's lost with some squares firm is lost in the real game.
pub proof fn really_lost(position: Position, firm: SquareSet) {
  require is_lost(position, firm)
  claim not can_finish(position)

  prove every plan: List<Stage> { not gets_everyone_across(position, plan) } by {
    real_plan_counts(position, firm, plan)
  }
}
