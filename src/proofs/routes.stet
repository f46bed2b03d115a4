// A route with a detour does no better than the same route without it, and the search lists every
// route that has none.
part of routes

// Says that the route begins with `steps` and one of the choices, and goes on with no detour.
spec fn goes_on(footing: Footing, choices: SquareSet, steps: [Square], route: [Square]) -> Bool {
  at = steps.size
  at < route.size
    and route[..at] == steps
    and (every i in at..route.size {
      footing.ground.has(route[i])
        and choices.has(route[i]) == (i == at)
        and footing.ends.has(route[i]) == (i == route.size - 1)
    })
    and every i in at..route.size {
      every j in i + 1..route.size {
        (route[i].distance_to(route[j]) <= footing.stride) == (j == i + 1)
      }
    }
}

proof fn goes_on_after(
  footing: Footing,
  choices: SquareSet,
  steps: [Square],
  step: Square,
  route: [Square],
  reached: SquareSet,
) {
  require choices.has(step), footing.ground.has(step), not footing.ends.has(step)
  require every to: Square { reached.has(to) == (step.distance_to(to) <= footing.stride) }
  claim (goes_on(footing, choices, steps, route) and route[steps.size] == step)
    == goes_on(footing.avoiding(choices), reached, steps + [step], route)
}

// Says that the steps from `start` up to `end` can be left out, and the rest are still in stride.
spec fn is_detour(ice: Ice, load: Load, from: Bank, route: [Square], start: Int, end: Int) -> Bool {
  if not (0 <= start < end <= route.size) or end - start == route.size { return false }
  if start == 0 { return is_near_bank(ice, load, route[end], from) }
  if end == route.size {
    return is_near_bank(ice, load, route[start - 1], from.opposite())
  }

  is_in_stride(load, route[start - 1], route[end])
}

spec fn is_direct(ice: Ice, load: Load, from: Bank, route: [Square]) -> Bool {
  every start in 0..route.size {
    every end in 0..=route.size { not is_detour(ice, load, from, route, start, end) }
  }
}

proof fn fewer_steps_take_less(load: Load, route: [Square], start: Int, end: Int, square: Square) {
  require 0 <= start <= end <= route.size
  claim (route[..start] + route[end..]).sum(step => loss(load, step, square))
    <= route.sum(step => loss(load, step, square))
}

proof fn shortcut_bears(
  ice: Ice,
  firm: SquareSet,
  load: Load,
  route: [Square],
  start: Int,
  end: Int,
) {
  require bears(ice, firm, load, route), 0 <= start <= end <= route.size
  claim bears(ice, firm, load, route[..start] + route[end..])

  short = route[..start] + route[end..]
  prove every i in 0..short.size {
    left_if_firm(ice, firm, load, short[..i], short[i]) >= load.weight
  } by {
    if i >= start {
      at = i + end - start
      fewer_steps_take_less(load, route[..at], start, end, route[at])
    }
  }
}

proof fn shortcut_does_as_well(
  position: Position,
  firm: SquareSet,
  move: Move,
  next: Position,
  start: Int,
  end: Int,
) {
  require may_lead_to(position, firm, move, next)

  spec load = weighed(position.party, move.crosser)
  spec from = position.party.start_of(move.crosser)

  require is_detour(position.ice, load, from, move.route, start, end)

  spec short = move.route[..start] + move.route[end..]
  claim may_lead_to(position, firm, Move { ..move, route: short }, next)

  shortcut_bears(position.ice, firm, load, move.route, start, end)
  prove every square: Square {
    next.ice.at(square) <= left_if_firm(position.ice, firm, load, short, square)
  }
}

spec fn lists_direct(position: Position, crosser: Crosser, routes: [List<Square>]) -> Bool {
  require position.party.has(crosser)

  (ice, load, from) =
    (position.ice, weighed(position.party, crosser), position.party.start_of(crosser))
  every route: List<Square> {
    is_on_ground = every i in 0..route.size { ice.at(route[i]) >= load.weight }
    if spans(ice, load, from, route) and is_on_ground and is_direct(ice, load, from, route) {
      routes.has(route)
    }
  }
}

// Leaves out one detour after another, until the route is one of those listed.
proof fn listed_route_does_as_well(
  position: Position,
  firm: SquareSet,
  move: Move,
  next: Position,
  routes: [List<Square>],
) {
  require may_lead_to(position, firm, move, next), lists_direct(position, move.crosser, routes)

  spec is_covered = any route in routes {
    may_lead_to(position, firm, Move { ..move, route }, next)
  }

  claim is_covered

  decreases move.route.size

  load = weighed(position.party, move.crosser)
  from = position.party.start_of(move.crosser)
  prove every start in 0..move.route.size {
    every end in 0..=move.route.size {
      if is_detour(position.ice, load, from, move.route, start, end) { is_covered }
    }
  } by {
    shortcut_does_as_well(position, firm, move, next, start, end)
    shorter = Move { ..move, route: move.route[..start] + move.route[end..] }
    listed_route_does_as_well(position, firm, shorter, next, routes)
  }
}

proof fn direct_goes_on(footing: Footing, ice: Ice, load: Load, from: Bank, route: [Square]) {
  require footing.is_of(ice, load, from)
  require spans(ice, load, from, route), is_direct(ice, load, from, route)
  require every i in 0..route.size { ice.at(route[i]) >= load.weight }
  claim goes_on(footing, footing.starts, [], route)

  prove every i in 1..route.size { not footing.starts.has(route[i]) } by {
    prove not is_detour(ice, load, from, route, 0, i)
  }

  prove every i in 0..route.size - 1 { not footing.ends.has(route[i]) } by {
    prove not is_detour(ice, load, from, route, i + 1, route.size)
  }
}

proof fn direct_routes_cover(
  position: Position,
  crosser: Crosser,
  footing: Footing,
  routes: [List<Square>],
) {
  require position.party.has(crosser)

  spec load = weighed(position.party, crosser)
  spec from = position.party.start_of(crosser)

  require footing.is_of(position.ice, load, from)
  require every route: List<Square> {
    if goes_on(footing, footing.starts, [], route) { routes.has(route) }
  }

  claim covers(position, crosser, routes)

  prove every route: List<Square> {
    is_on_ground = every i in 0..route.size { position.ice.at(route[i]) >= load.weight }
    if spans(position.ice, load, from, route)
        and is_on_ground
        and is_direct(position.ice, load, from, route) {
      routes.has(route)
    }
  } by {
    direct_goes_on(footing, position.ice, load, from, route)
  }

  prove every firm: SquareSet {
    every move: Move {
      every next: Position {
        if move.crosser == crosser and may_lead_to(position, firm, move, next) {
          any route in routes { may_lead_to(position, firm, Move { crosser, route }, next) }
        }
      }
    }
  } by {
    listed_route_does_as_well(position, firm, move, next, routes)
  }
}
