// The routes that a search has to try.
part proofs/routes

import ./effort { Effort }
import ./footing { Footing, footing_effort }
import ./ice { Bank, Ice, Load, Square, is_in_stride, is_near_bank, loss, spans }
import ./outlook { bears, is_spanning, left_if_firm, may_lead_to }
import ./party { Crosser, weighed }
import ./position { Move, Position }
import ./square_set { SquareSet }

const listing_effort = 10  // To keep a route and sort it, apart from copying its steps.

// Returns the routes from which no step can be left out, shortest first. Any other route wears and
// melts all that one of these does and more, and thinner ice never helps.
pub fn direct_routes(
  position: Position,
  crosser: Crosser,
  edit effort: Effort,
) -> List<List<Square>> {
  claim if succeeds { covers(position, crosser, result) }
  claim if succeeds {
    every route in result { is_spanning(position, Move { crosser, route }) }
  }

  effort.spend(footing_effort)
  party = position.party
  footing = Footing(position.ice, party.load_of(crosser), party.start_of(crosser))
  var routes = List<List<Square>>(), steps = List<Square>()
  extend_route(footing, footing.starts, edit steps, edit routes, edit effort)
  routes.sort_by(route => route.size)
  proof direct_routes_cover(position, crosser, footing, routes)
  routes
}

// Says that whatever the crosser can bring about, one of these routes does at least as well.
pub spec fn covers(position: Position, crosser: Crosser, routes: [List<Square>]) -> Bool {
  every firm: SquareSet {
    every move: Move {
      every next: Position {
        if move.crosser == crosser and may_lead_to(position, firm, move, next) {
          any route in routes { may_lead_to(position, firm, Move { crosser, route }, next) }
        }
      }
    }
  }
}

// `choices` is what the last step reaches. A later step can't land there, or it would be a detour.
fn extend_route(
  footing: Footing,
  choices: SquareSet,
  edit steps: List<Square>,
  edit routes: List<List<Square>>,
  edit effort: Effort,
) {
  claim if succeeds { steps == old steps }
  claim if succeeds {
    every route: List<Square> {
      routes.has(route) == ((old routes).has(route) or goes_on(footing, choices, steps, route))
    }
  }

  for step in choices.intersection(footing.ground) {
    invariant every square: Square {
      if _rest.has(square) { choices.has(square) and footing.ground.has(square) }
    }

    invariant every route: List<Square> {
      is_done = goes_on(footing, choices, steps, route) and not _rest.has(route[steps.size])
      routes.has(route) == ((old routes).has(route) or is_done)
    }

    effort.spend(1)
    spec before = steps
    steps.push(step)
    if footing.ends.has(step) {
      effort.spend(listing_effort + steps.size)
      routes.push(steps)
    } else {
      reached = SquareSet.of([step]).spread(footing.stride)
      prove every route: List<Square> {
        (goes_on(footing, choices, before, route) and route[before.size] == step)
          == goes_on(footing.avoiding(choices), reached, steps, route)
      } by {
        goes_on_after(footing, choices, before, step, route, reached)
      }

      extend_route(footing.avoiding(choices), reached, edit steps, edit routes, edit effort)
    }

    _ = steps.pop()
  }
}
