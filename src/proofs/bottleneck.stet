// A party that's stuck is still stuck after any move, and one that's across isn't stuck.
part of bottleneck

spec fn is_stuck(neck: Bottleneck, position: Position) -> Bool {
  (every pen in neck.pens {
    pen.load.weight >= neck.lightest and is_shut_in(position.ice, neck.squares, pen)
  }) and neck.demand(position.party) > neck.supply(position.ice)
}

proof fn no_way_round(ice: Ice, gates: [Square], pen: Pen, from: Bank, route: [Square]) {
  require is_shut_in(ice, gates, pen)
  require spans(ice, pen.load, from, route)
  require every i in 0..route.size { ice.at(route[i]) >= pen.load.weight }
  claim steps_on(route, gates)

  if not steps_on(route, gates) { same_side(ice, gates, pen, route, route.size - 1) }
}

// A route that avoids the gates is all inside the pen, or all outside it.
proof fn same_side(ice: Ice, gates: [Square], pen: Pen, route: [Square], at: Int) {
  require is_shut_in(ice, gates, pen), 0 <= at < route.size
  require every i in 0..route.size {
    ice.at(route[i]) >= pen.load.weight and not gates.has(route[i])
  }

  require every i in 1..route.size { is_in_stride(pen.load, route[i - 1], route[i]) }
  claim pen.inside.has(route[at]) == pen.inside.has(route[0])

  if at > 0 { same_side(ice, gates, pen, route, at - 1) }
}

proof fn step_takes_its_wear(ice: Ice, firm: SquareSet, load: Load, route: [Square], at: Int) {
  require bears(ice, firm, load, route), 0 <= at < route.size
  claim ice.at(route[at]) >= load.weight
  claim left_after(ice, load, route, route[at]) <= ice.at(route[at]) - wear_of(load.weight)
}

proof fn supply_never_grows(squares: [Square], lightest: LoadWeight, ice: Ice, later: Ice) {
  require is_no_thicker(later, ice)
  claim squares.sum(square => spare_ice(later.at(square), lightest))
    <= squares.sum(square => spare_ice(ice.at(square), lightest))
}

proof fn supply_shrinks(neck: Bottleneck, ice: Ice, later: Ice, load: Load, step: Square) {
  require is_no_thicker(later, ice), neck.squares.has(step)
  require neck.lightest <= load.weight <= ice.at(step)
  require later.at(step) <= ice.at(step) - wear_of(load.weight)
  claim neck.supply(later) <= neck.supply(ice) - wear_of(load.weight)

  if neck.squares.find(step) is some(at) {
    // The other squares have no more to spare than they had.
    supply_never_grows(neck.squares.without(at), neck.lightest, ice, later)
  }
}

proof fn crossing_pays_toll(
  neck: Bottleneck,
  ice: Ice,
  firm: SquareSet,
  later: Ice,
  load: Load,
  from: Bank,
  route: [Square],
) {
  require every pen in neck.pens {
    pen.load.weight >= neck.lightest and is_shut_in(ice, neck.squares, pen)
  }

  require neck.can_wear(firm), spans(ice, load, from, route), bears(ice, firm, load, route)
  require is_no_thicker(later, ice)
  require every square: Square {
    later.at(square) <= left_if_firm(ice, firm, load, route, square)
  }

  claim neck.supply(later) <= neck.supply(ice) - neck.toll(load)

  supply_never_grows(neck.squares, neck.lightest, ice, later)
  if neck.pens.find_where(pen => pen.load == load) is some(which) {
    no_way_round(ice, neck.squares, neck.pens[which], from, route)
    if route.find_where(step => neck.squares.has(step)) is some(at) {
      step_takes_its_wear(ice, firm, load, route, at)
      supply_shrinks(neck, ice, later, load, route[at])
    }
  }
}

proof fn demand_falls_by_toll_at_most(neck: Bottleneck, party: Party, crosser: Crosser) {
  require may_set_out(party, crosser)
  claim neck.demand(moved(party, crosser))
    >= neck.demand(party) - neck.toll(weighed(party, crosser))
}

proof fn stays_stuck(
  neck: Bottleneck,
  position: Position,
  firm: SquareSet,
  move: Move,
  next: Position,
) {
  require is_stuck(neck, position), neck.can_wear(firm), may_lead_to(position, firm, move, next)
  claim is_stuck(neck, next)

  load = weighed(position.party, move.crosser)
  from = position.party.start_of(move.crosser)

  crossing_pays_toll(neck, position.ice, firm, next.ice, load, from, move.route)
  demand_falls_by_toll_at_most(neck, position.party, move.crosser)
}

proof fn no_plan_finishes(neck: Bottleneck, position: Position, firm: SquareSet, plan: [Stage]) {
  require is_stuck(neck, position), neck.can_wear(firm)
  claim not may_finish(position, firm, plan)
  decreases plan.size

  if plan.first() is some(stage) {
    if may_lead_to(position, firm, stage.move, stage.next) {
      stays_stuck(neck, position, firm, stage.move, stage.next)
      no_plan_finishes(neck, stage.next, firm, plan[1..])
    }
  } else if position.party.is_across() {
    // The plan can't end here, since a party that's across would ask nothing of the ice.
    prove neck.demand(position.party) == 0 and neck.supply(position.ice) >= 0
  }
}

proof fn stuck_is_lost(neck: Bottleneck, position: Position, firm: SquareSet) {
  require is_stuck(neck, position), neck.can_wear(firm)
  claim is_lost(position, firm)

  prove every plan: Plan { not may_finish(position, firm, plan.stages) } by {
    no_plan_finishes(neck, position, firm, plan.stages)
  }
}
