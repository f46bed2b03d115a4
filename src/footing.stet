// Where a load can go on the ice as it stands, leaving aside what its own steps wear and melt.
part proofs/footing

import ./ice { Bank, Ice, Load, Square, Stride, is_near_bank }
import ./square_set { SquareSet, is_within_distance }

// What it takes to make a footing, or to find a route over one, in the units of effort.stet.
pub const footing_effort = 6

pub data Footing {
  stride: Stride,
  ground: SquareSet,  // The squares that it may step on.
  starts: SquareSet,  // Those within a stride of the bank that it leaves, whatever their ice.
  ends: SquareSet,
}

pub spec fn Footing.is_of(self, ice: Ice, load: Load, from: Bank) -> Bool {
  @stride == load.stride and every square: Square {
    @ground.has(square) == (ice.at(square) >= load.weight)
      and @starts.has(square) == (ice.has(square) and is_near_bank(ice, load, square, from))
      and @ends.has(square)
        == (ice.has(square) and is_near_bank(ice, load, square, from.opposite()))
  }
}

pub fn Footing.new(ice: Ice, load: Load, from: Bank = :west) -> Footing {
  claim result.is_of(ice, load, from)

  Footing {
    stride: load.stride,
    ground: SquareSet.on(ice, square => ice.at(square) >= load.weight),
    starts: SquareSet.on(ice, square => ice.distance_to_bank(square, from) <= load.stride),
    ends: SquareSet.on(ice, square => ice.distance_to_bank(square, from.opposite()) <= load.stride),
  }
}

// Steps, one after another. Unlike a move's route, there can be any number of them.
pub spec data Way { steps: List<Square> }

// Says that the steps lead from the bank to `last`, in stride and on the ground.
spec fn Footing.leads(self, steps: [Square], last: Square) -> Bool {
  steps.size > 0
    and @starts.has(steps[0])
    and steps[steps.size - 1] == last
    and (every step in steps { @ground.has(step) })
    and every i in 1..steps.size { steps[i - 1].distance_to(steps[i]) <= @stride }
}

spec fn Footing.can_reach(self, square: Square) -> Bool {
  any way: Way { @leads(way.steps, square) }
}

pub spec fn Footing.leads_across(self, steps: [Square]) -> Bool {
  steps.last() is some(last) and @ends.has(last) and @leads(steps, last)
}

pub fn Footing.avoiding(self, squares: SquareSet) -> Footing {
  Footing { ..self, ground: @ground.minus(squares) }
}

// Returns the squares that are one step from the bank or from `reached`, whatever their ice.
pub fn Footing.one_step_from(self, reached: SquareSet) -> SquareSet {
  reached.spread(@stride).union(@starts)
}

pub fn Footing.reach(self) -> SquareSet {
  claim every square: Square { result.has(square) == @can_reach(square) }

  var reached = SquareSet()
  loop {
    // It only ever holds squares that can be reached. Once it stops growing, it has them all.
    invariant every square: Square {
      if reached.has(square) { @can_reach(square) }
    }

    further = @one_step_from(reached).intersection(@ground)
    prove every square: Square {
      if further.has(square) { @can_reach(square) }
    } by {
      one_more_step(self, reached, square)
    }

    if further == reached {
      prove every square: Square {
        every way: Way {
          if @leads(way.steps, square) { reached.has(square) }
        }
      } by {
        stays_inside(self, reached, way.steps, square, way.steps.size - 1)
      }

      return reached
    }

    reached = further
  }
}

pub fn Footing.gets_across(self) -> Bool {
  claim result == any way: Way { @leads_across(way.steps) }

  not @reach().intersection(@ends).is_empty()
}

// Returns the squares of a route with the fewest steps.
pub fn Footing.shortest_route(self) -> SquareSet? {
  var layers = List<SquareSet>(), reached = SquareSet()
  while reached.intersection(@ends).is_empty() {
    layer = @one_step_from(reached).intersection(@ground).minus(reached)
    if layer.is_empty() { return none }
    layers.push(layer)
    reached = reached.union(layer)
  }

  var route = SquareSet(), candidates = @ends
  for _, layer in reverse layers {
    step =
      layer.intersection(candidates).first() else panic("each layer is a step from the one before")
    route.add(step)
    candidates = SquareSet.of([step]).spread(@stride)
  }

  route
}
