// Spreading from the bank finds just the squares that some steps lead to.
part of footing

spec fn is_next(footing: Footing, reached: SquareSet, square: Square) -> Bool {
  footing.ground.has(square)
    and (footing.starts.has(square) or is_within_distance(reached, footing.stride, square))
}

proof fn one_more_step(footing: Footing, reached: SquareSet, square: Square) {
  require every from: Square {
    if reached.has(from) { footing.can_reach(from) }
  }

  require is_next(footing, reached, square)
  claim footing.can_reach(square)

  if footing.starts.has(square) {
    arrives(footing, Way { steps: [square] }, square)
  } else {
    prove every from: Square {
      every way: Way {
        if footing.leads(way.steps, from) and from.distance_to(square) <= footing.stride {
          footing.can_reach(square)
        }
      }
    } by {
      arrives(footing, Way { steps: way.steps + [square] }, square)
    }
  }
}

proof fn arrives(footing: Footing, way: Way, square: Square) {
  require footing.leads(way.steps, square)
  claim footing.can_reach(square)
}

proof fn stays_inside(
  footing: Footing,
  reached: SquareSet,
  steps: [Square],
  last: Square,
  at: Int,
) {
  require every square: Square {
    if is_next(footing, reached, square) { reached.has(square) }
  }

  require footing.leads(steps, last), 0 <= at < steps.size
  claim reached.has(steps[at])

  if at > 0 { stays_inside(footing, reached, steps, last, at - 1) }
}
