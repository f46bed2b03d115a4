// Facts about being lost, which the proofs of the bottleneck and the solver share.
part of outlook

pub proof fn plan_fails(position: Position, firm: SquareSet, plan: Plan) {
  require is_lost(position, firm)
  claim not may_finish(position, firm, plan.stages)
}

proof fn real_plan_counts(position: Position, firm: SquareSet, stages: [Stage]) {
  require gets_everyone_across(position, stages)
  claim may_finish(position, firm, stages)
  decreases stages.size

  if stages.first() is some(stage) { real_plan_counts(stage.next, firm, stages[1..]) }
}

// No crossing leads out of a dead end, whether it's a real one or leaves the firm squares alone.
pub proof fn stays_lost(position: Position, firm: SquareSet, move: Move, next: Position) {
  require is_lost(position, firm)
  require leads_to(position, move, next) or may_lead_to(position, firm, move, next)
  claim is_lost(next, firm)

  prove may_lead_to(position, firm, move, next)
  prove every plan: Plan { not may_finish(next, firm, plan.stages) } by {
    plan_fails(position, firm, Plan { stages: [Stage { move, next }] + plan.stages })
  }
}

pub proof fn stays_to_blame(position: Position, squares: [Square], move: Move, next: Position) {
  require is_to_blame(position, squares), leads_to(position, move, next)
  claim is_to_blame(next, squares)

  prove every firm: SquareSet {
    if is_lost(position, firm) { is_lost(next, firm) }
  } by {
    stays_lost(position, firm, move, next)
  }
}

pub proof fn blamed_is_lost(position: Position, squares: [Square]) {
  require is_to_blame(position, squares)
  claim is_lost(position, SquareSet()), not can_finish(position)

  really_lost(position, SquareSet())
}

// Says that all the ice that's firm in `fewer` is firm in `more`. Open water has nothing to lose.
spec fn is_as_firm(ice: Ice, more: SquareSet, fewer: SquareSet) -> Bool {
  every square: Square {
    if fewer.has(square) and ice.at(square) > 0 { more.has(square) }
  }
}

proof fn firmer_ice_helps(position: Position, fewer: SquareSet, more: SquareSet, stages: [Stage]) {
  require is_as_firm(position.ice, more, fewer), may_finish(position, fewer, stages)
  claim may_finish(position, more, stages)
  decreases stages.size

  if stages.first() is some(stage) {
    prove may_lead_to(position, more, stage.move, stage.next)
    firmer_ice_helps(stage.next, fewer, more, stages[1..])
  }
}

// It's enough that the party is lost when all the other ice is firm.
pub proof fn blame(position: Position, squares: [Square], rest: SquareSet) {
  require is_lost(position, rest)
  require every square: Square {
    position.ice.at(square) == 0 or squares.has(square) or rest.has(square)
  }

  claim is_to_blame(position, squares)

  prove every firm: SquareSet {
    if is_as_firm(position.ice, rest, firm) { is_lost(position, firm) }
  } by {
    prove every plan: Plan { not may_finish(position, firm, plan.stages) } by {
      firmer_ice_helps(position, firm, rest, plan.stages)
    }
  }
}
