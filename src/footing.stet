// Where a load can go on the ice as it stands, leaving aside what its own steps wear and melt.
import ./ice { Bank, Ice, Load, Square, Stride }
import ./square_set { SquareSet }

pub data Footing {
  stride: Stride,
  ground: SquareSet,  // The squares that it may step on.
  starts: SquareSet,  // Those within a stride of the bank that it leaves, whatever their ice.
  ends: SquareSet,
}

pub fn Footing.new(ice: Ice, load: Load, from: Bank = :west) -> Footing {
  Footing {
    stride: load.stride,
    ground: SquareSet.on(ice, square => ice.at(square) >= load.weight),
    starts: SquareSet.on(ice, square => ice.distance_to_bank(square, from) <= load.stride),
    ends: SquareSet.on(ice, square => ice.distance_to_bank(square, from.opposite()) <= load.stride),
  }
}

pub fn Footing.avoiding(self, squares: SquareSet) -> Footing {
  Footing { ..self, ground: @ground.minus(squares) }
}

// Returns the squares that are one step from the bank or from `reached`, whatever their ice.
pub fn Footing.one_step_from(self, reached: SquareSet) -> SquareSet {
  reached.spread(@stride).union(@starts)
}

pub fn Footing.reach(self) -> SquareSet {
  var reached = SquareSet()
  loop {
    further = @one_step_from(reached).within(@ground)
    if further == reached { return reached }
    reached = further
  }
}

pub fn Footing.gets_across(self) -> Bool { not @reach().within(@ends).is_empty() }

// Returns the squares of a route with the fewest steps.
pub fn Footing.shortest_route(self) -> SquareSet? {
  var layers = List<SquareSet>(), reached = SquareSet()
  while reached.within(@ends).is_empty() {
    layer = @one_step_from(reached).within(@ground).minus(reached)
    if layer.is_empty() { return none }
    layers.push(layer)
    reached = reached.union(layer)
  }

  var route = SquareSet(), candidates = @ends
  for _, layer in reverse layers {
    step = layer.within(candidates).first() else panic("each layer is a step from the one before")
    route.add(step)
    candidates = SquareSet.of([step]).spread(@stride)
  }

  route
}
