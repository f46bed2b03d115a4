// The search leaves out no move that matters. If those that it tries all lose, the party is lost.
part of solver

spec fn is_thinned(worse: Position, better: Position) -> Bool {
  worse.party == better.party and is_no_thicker(worse.ice, better.ice)
}

spec fn loses(position: Position, firm: SquareSet, move: Move) -> Bool {
  every next: Position {
    if may_lead_to(position, firm, move, next) { is_lost(next, firm) }
  }
}

spec fn always_loses(position: Position, firm: SquareSet, crosser: Crosser) -> Bool {
  every move: Move {
    if move.crosser == crosser { loses(position, firm, move) }
  }
}

spec fn is_searched(position: Position, firm: SquareSet) -> Bool {
  not position.party.is_across() and every crosser: Crosser {
    if is_useful(position.party, crosser) { always_loses(position, firm, crosser) }
  }
}

proof fn thicker_ice_allows(
  worse: Position,
  better: Position,
  firm: SquareSet,
  move: Move,
  next: Position,
) {
  require is_thinned(worse, better), may_lead_to(worse, firm, move, next)
  claim may_lead_to(better, firm, move, next)
}

proof fn thinner_ice_is_lost(worse: Position, better: Position, firm: SquareSet) {
  require is_thinned(worse, better), is_lost(better, firm)
  claim is_lost(worse, firm)

  prove every plan: Plan { not may_finish(worse, firm, plan.stages) } by {
    if plan.stages.first() is some(stage) {
      thicker_ice_allows(worse, better, firm, stage.move, stage.next)
    }
  }
}

proof fn best_outcome_is_lost(position: Position, firm: SquareSet, move: Move, best: Position) {
  require is_lost(best, firm)
  require every next: Position {
    if may_lead_to(position, firm, move, next) { is_thinned(next, best) }
  }

  claim loses(position, firm, move)

  prove every next: Position {
    if may_lead_to(position, firm, move, next) { is_lost(next, firm) }
  } by {
    thinner_ice_is_lost(next, best, firm)
  }
}

proof fn other_routes_lose(
  position: Position,
  firm: SquareSet,
  crosser: Crosser,
  routes: [List<Square>],
) {
  require covers(position, crosser, routes)
  require every route in routes { loses(position, firm, Move { crosser, route }) }
  claim always_loses(position, firm, crosser)
}

proof fn lost_is_searched(position: Position, firm: SquareSet) {
  require is_lost(position, firm)
  claim is_searched(position, firm)

  plan_fails(position, firm, Plan { stages: [] })
  prove every move: Move {
    every next: Position {
      if may_lead_to(position, firm, move, next) { is_lost(next, firm) }
    }
  } by {
    stays_lost(position, firm, move, next)
  }
}

// Says that `worse` has no thicker ice, and the same party but for one wasted trip, if any.
spec fn is_no_better(worse: Position, better: Position) -> Bool {
  is_no_thicker(worse.ice, better.ice)
    and (worse.party == better.party
      or (is_trip_wasted(better.party) and worse.party == moved(better.party, :guide)))
}

// A plan's wasted trips only thin the ice. Each of its other moves could be made without them, and
// the search has found that those lose.
proof fn no_plan_helps(worse: Position, searched: Position, firm: SquareSet, plan: [Stage]) {
  require is_searched(searched, firm), is_no_better(worse, searched)
  claim not may_finish(worse, firm, plan)
  decreases plan.size

  if plan.first() is some(stage) and may_lead_to(worse, firm, stage.move, stage.next) {
    if stage.move.crosser == :guide and is_trip_wasted(searched.party) {
      no_plan_helps(stage.next, searched, firm, plan[1..])
    } else {
      next = Position { ..stage.next, party: moved(searched.party, stage.move.crosser) }
      same_move_loses(worse, searched, firm, stage, next)
      lost_is_searched(next, firm)
      no_plan_helps(stage.next, next, firm, plan[1..])
    }
  }
}

proof fn same_move_loses(
  worse: Position,
  searched: Position,
  firm: SquareSet,
  stage: Stage,
  next: Position,
) {
  require is_searched(searched, firm), is_no_better(worse, searched)
  require may_lead_to(worse, firm, stage.move, stage.next)
  require not (stage.move.crosser == :guide and is_trip_wasted(searched.party))
  require next == Position { ..stage.next, party: moved(searched.party, stage.move.crosser) }
  claim is_lost(next, firm), is_no_better(stage.next, next)

  prove may_lead_to(searched, firm, stage.move, next)
}

proof fn nothing_else_helps(position: Position, firm: SquareSet) {
  require is_searched(position, firm)
  claim is_lost(position, firm)

  prove every plan: Plan { not may_finish(position, firm, plan.stages) } by {
    no_plan_helps(position, position, firm, plan.stages)
  }
}

proof fn each_is_needed(position: Position, all: SquareSet, fatal: SquareSet, squares: [Square]) {
  require every square: Square { squares.has(square) == fatal.has(square) }
  require every square in squares {
    any tried: SquareSet {
      fatal.is_subset_except(square, tried) and not is_lost(position, all.minus(tried))
    }
  }

  claim needs_each(position, squares)
}
