// Looks for a plan where there are too many routes to try them all. Nothing here is trusted: the
// solver plays each plan through before it believes it.
//
// Everyone gets a route at once, even over ice that won't last. Each square that gives way then
// gets dearer, and they take turns to find a cheaper route or a better place in the order.
import random
import ./effort { Effort }
import ./footing { Footing }
import ./ice { Ice, Load, Square, max_length, max_width, wear_of }
import ./party { Crosser }
import ./position { Move, Position }
import ./square_set { SquareSet }

const routing_effort = 100
const first_price = 4  // Breaking through starts out as bad as this many extra steps.

// A number for each square.
type Grid { cells: [[Int; max_width]; max_length] }

fn Grid.new(value: Int) -> Grid { Grid { cells: [[value; max_width]; max_length] } }

fn Grid.at(self, square: Square) -> edit Int { @cells[square.column][square.row] }

fn melted_by(load: Load, step: Square) -> SquareSet {
  var sides = SquareSet()
  if load.has_stove and step.row > 0 { sides.add(Square { ..step, row: step.row - 1 }) }
  if load.has_stove and step.row + 1 < max_width { sides.add(Square { ..step, row: step.row + 1 }) }
  sides
}

// Unlike real ice, this goes below zero, to show how much is lacking.
fn Grid.step_on(edit self, load: Load, step: Square) {
  @at(step) -= wear_of(load.weight)
  for side in melted_by(load, step) { @at(side) -= 1 }
}

data Trip { crosser: Crosser, load: Load, footing: Footing, route: List<Square> = [] }

// Every crossing that's still needed, in an order that the guide can keep to.
pub type Draft { ice: Grid, prices: Grid, trips: List<Trip> = [] }

// Returns none if someone has no route at all.
pub fn Draft.new(position: Position) -> Draft? {
  var draft = Draft { ice: Grid(0), prices: Grid(first_price) }, party = position.party
  for square in SquareSet.on(position.ice, _ => true) {
    draft.ice.at(square) = position.ice.at(square)
  }

  while party.useful_crossers().first() is some(crosser) {
    load = party.load_of(crosser)
    footing = Footing(position.ice, load, party.start_of(crosser))
    if not footing.gets_across() { return none }
    draft.trips.push(Trip { crosser, load, footing })
    party = party.after_crossing(crosser) catch _ { panic("the crosser is free to go") }
  }

  draft
}

// Returns each step that breaks through, with how much more ice it would need.
fn Draft.breaks(self) -> List<(Square, Int)> {
  var ice = @ice, breaks = List<(Square, Int)>()
  for trip in @trips {
    for step in trip.route {
      lack = trip.load.weight - ice.at(step)
      if lack > 0 { breaks.push((step, lack)) }
      ice.step_on(trip.load, step)
    }
  }

  breaks
}

fn Draft.cost(self) -> Int { @breaks().sum(((square, lack)) => @prices.at(square) * lack) }

// What one trip finds: the ice as it sets out, and how much of that the later trips can spare.
data Leeway { ice: Grid, spare: Grid }

fn Draft.leeway(self, turn: Size) -> Leeway {
  var ice = copy @ice
  for trip in @trips[..turn] {
    for step in trip.route { ice.step_on(trip.load, step) }
  }

  var leeway = Leeway { ice, spare: ice }
  for trip in @trips[turn + 1..] {
    for step in trip.route {
      leeway.spare.at(step) = min(leeway.spare.at(step), ice.at(step) - trip.load.weight)
      ice.step_on(trip.load, step)
    }
  }

  leeway
}

// Returns what a step on each square would cost the trip, counting the harm to those who follow.
fn Draft.tolls(self, trip: Trip, leeway: Leeway) -> Grid {
  wear = Int(wear_of(trip.load.weight))
  var tolls = Grid(0)
  for square in copy trip.footing.ground {
    lack = max(trip.load.weight - leeway.ice.at(square), 0)
    harm = (wear - leeway.spare.at(square)).clamp(0, wear)
    tolls.at(square) = 1 + @prices.at(square) * (lack + harm)
    for side in melted_by(trip.load, square) {
      if leeway.spare.at(side) < 1 { tolls.at(square) += @prices.at(side) }
    }
  }

  tolls
}

// Returns the cheapest route, by Dijkstra's method.
fn cheapest_route(footing: Footing, tolls: Grid, extra: fn(Square, Square) -> Int) -> List<Square> {
  var costs = Grid(Int.max_value()), unsettled = footing.ground
  var open = footing.starts.intersection(footing.ground)
  var came_from: [[Square?; max_width]; max_length] = [[none; max_width]; max_length]
  for square in copy open { costs.at(square) = tolls.at(square) }
  loop {
    var here = (copy open).first() else panic("every trip has a route")
    for square in copy open {
      if costs.at(square) < costs.at(here) { here = square }
    }

    if footing.ends.has(here) {
      var route: List<Square> = [here]
      while came_from[route[0].column][route[0].row] is some(earlier) { route.insert(0, earlier) }
      return route
    }

    settled = SquareSet.of([here])
    (open, unsettled) = (open.minus(settled), unsettled.minus(settled))
    for next in settled.spread(footing.stride).intersection(unsettled) {
      cost = costs.at(here) + tolls.at(next) + extra(here, next)
      if cost < costs.at(next) {
        costs.at(next) = cost
        came_from[next.column][next.row] = here
        open.add(next)
      }
    }
  }
}

fn Draft.reroute(edit self, turn: Size, edit effort: Effort) {
  effort.spend(routing_effort)
  trip = @trips[turn]
  leeway = @leeway(turn)
  route = cheapest_route(trip.footing, @tolls(trip, leeway), (from, to) => {
    melts_own_way = melted_by(trip.load, from).has(to) and leeway.ice.at(to) <= trip.load.weight
    if melts_own_way { @prices.at(to) } else { 0 }
  })

  @trips[turn].route = route
}

// Moves a walker to another turn, or swaps two children, unless that makes things worse.
fn Draft.try_order(edit self, from: Size, to: Size, edit effort: Effort) {
  var other = copy self
  match (@trips[from].crosser, @trips[to].crosser) {
    (:walker(_), _) => {
      trip = other.trips.remove(from)
      other.trips.insert(to, trip)
    }
    (:guide_with(_), :guide_with(_)) => {
      other.trips.swap(from, to)
      other.reroute(from, edit effort)
    }
    else => return
  }

  other.reroute(to, edit effort)
  if other.cost() <= @cost() { self = other }
}

// Goes on until nobody breaks through, or else fails with TooHard.
pub fn Draft.settle(edit self, edit effort: Effort) -> List<Move> {
  var rng = random.new(1)  // A fixed seed gives the same answer on every machine.
  count = @trips.size
  loop {
    for turn in 0..count { @reroute(turn, edit effort) }
    breaks = @breaks()
    if breaks.is_empty() {
      return @trips.map(trip => Move { crosser: trip.crosser, route: trip.route })
    }

    for (square, _) in breaks { @prices.at(square) += 1 }
    for _ in 0..count { @try_order(rng.below(count), rng.below(count), edit effort) }
  }
}

// Returns the squares of this ice that have given way most often.
pub fn Draft.trouble_spots(self, ice: Ice, count: Size) -> SquareSet {
  squares = SquareSet.on(ice, square => @prices.at(square) > first_price).list()
  SquareSet.of(squares.sorted_by(square => -@prices.at(square)).first_items(count))
}
