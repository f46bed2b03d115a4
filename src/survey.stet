// Searches for bottlenecks. Nothing here is trusted: each find is checked by `Bottleneck.stops`
// and `Approach.meets_barrier` before a player sees it.
import ./barrier { Approach }
import ./bottleneck { Bottleneck, Pen, spare_ice }
import ./effort { Effort, counting_effort }
import ./footing { Footing, footing_effort }
import ./ice { Ice, Load, LoadWeight, Square, max_length, max_width }
import ./outlook { is_lost, is_to_blame }
import ./party { Crosser, Party, has_to_cross, weighed }
import ./position { Position, can_finish }
import ./square_set { SquareSet }

// Setting up a group's search also takes its pens, its demand and a table of the spare ice, which
// are reckoned at three footings in all. Changing this changes where the game gives up.
const setup_effort = 3 * footing_effort

// Returns bottlenecks that share no square, starting with one that stops the fewest kinds of load.
pub fn bottlenecks(position: Position) -> List<Bottleneck> {
  claim if succeeds {
    every neck in result { neck.stops(position) }
  }

  claim if succeeds {
    every neck in result { is_to_blame(position, neck.squares) }
  }

  claim if succeeds and result.size > 0 { not can_finish(position) }

  // Each lies across the way of those whom it catches, even if they have no route at all.
  claim if succeeds {
    every at, neck in result {
      if approach(position, neck, result[..at]) returns way_in { way_in.is_barred_by(neck.squares) }
    }
  }

  var found = List<Bottleneck>(), mended = SquareSet(), effort = Effort(counting_effort)
  while propose(position, edit effort, firm: mended, mended: mended) is some(cut) {
    invariant every at, neck in found {
      if approach(position, neck, found[..at]) returns way_in { way_in.is_barred_by(neck.squares) }
    }

    // If no square is needed, they have no route at all. The group is the smallest of which that's
    // true, so its loads all have the same footing.
    var neck = cut
    if neck.squares.is_empty() {
      neck.squares = wall(position.ice, neck.pens[0].load, mended).list()
    }

    if not neck.stops(position) { panic("the survey proposed a false bottleneck") }
    if not approach(position, neck, found).meets_barrier(neck.squares) {
      panic("the survey proposed a bottleneck in the wrong place")
    }

    mended = mended.union(SquareSet.of(neck.squares))
    spec earlier = found
    found.push(neck)
    prove every at in 0..=earlier.size { found[..at] == earlier[..at] }
  }

  found
}

fn approach(position: Position, neck: Bottleneck, earlier: [Bottleneck]) -> Approach {
  claim result.ice == position.ice
  claim every load: Load {
    result.loads.has(load)
      == (neck.catches(load) and any crosser: Crosser {
        has_to_cross(position.party, crosser) and weighed(position.party, crosser) == load
      })
  }

  claim every square: Square {
    result.mended.has(square) == any other in earlier { other.squares.has(square) }
  }

  party = position.party
  Approach {
    ice: position.ice,
    loads: neck.caught(party).map(crosser => party.load_of(crosser)),
    mended: earlier.flat_map(other => other.squares),
  }
}

// Tells the solver that it needn't search. A find that failed its check would only cost time.
pub fn has_bottleneck(position: Position, firm: SquareSet, edit effort: Effort) -> Bool {
  claim if succeeds and result { is_lost(position, firm) }

  neck = propose(position, edit effort, firm, mended: SquareSet()) else return false
  neck.can_wear(firm) and neck.stops(position)
}

fn footing_of(ice: Ice, load: Load, mended: SquareSet) -> Footing {
  footing = Footing(ice, load)
  Footing { ..footing, ground: footing.ground.union(mended) }
}

// Looks for a bottleneck, supposing that `firm` squares never wear, and `mended` ones bear
// anything.
fn propose(
  position: Position,
  edit effort: Effort,
  firm: SquareSet,
  mended: SquareSet,
) -> Bottleneck? {
  ice = position.ice
  for loads in groups_of(position.party) {
    effort.spend(setup_effort + loads.size * footing_effort)
    footings = loads.map(load => footing_of(ice, load, mended))
    lightest = loads.map(load => load.weight).min() else panic("a group isn't empty")
    var neck = Bottleneck {
      squares: [],
      lightest,
      pens: loads.map(load => Pen { load, inside: SquareSet() }),
    }

    search = CutSearch(ice, footings, lightest)
    budget = neck.demand(position.party) - 1
    cut = search.extend(SquareSet(), firm, budget, edit effort) else continue
    effort.spend(cut.list().size * loads.size * footing_effort)
    needed = cut.trimmed(squares => search.route_round(squares) is none)
    neck.squares = needed.list()
    for at, footing in footings { neck.pens[at].inside = footing.avoiding(needed).reach() }
    return neck
  }

  none
}

fn is_as_hard(load: Load, other: Load) -> Bool {
  load.weight >= other.weight and load.stride <= other.stride
}

// Returns the sets of loads that one bottleneck might catch, smallest first. Whatever catches a
// load also catches those that are as heavy and stride no further.
fn groups_of(party: Party) -> List<List<Load>> {
  var loads = List<Load>()
  for crosser in party.crossers_left() { loads.push_unique(party.load_of(crosser)) }

  var groups: List<List<Load>> = [[]]
  for load in loads {
    for at in 0..groups.size {
      groups.push_unique(loads.filter(other => groups[at].has(other) or is_as_hard(other, load)))
    }
  }

  groups[1..].sorted_by(group => group.size)
}

// Returns the squares that stop a load which has no route at all. They're thin ice if more ice
// there would give it one, and otherwise they include open water.
fn wall(ice: Ice, load: Load, mended: SquareSet) -> SquareSet {
  footing = footing_of(ice, load, mended)
  on_any_ice = Footing {
    ..footing,
    ground: SquareSet.on(ice, square => ice.at(square) > 0).union(footing.ground),
  }

  hopeful = if on_any_ice.gets_across() {
    on_any_ice
  } else {
    Footing { ..footing, ground: SquareSet.on(ice, _ => true) }
  }

  edge = footing.one_step_from(footing.reach()).intersection(hopeful.ground).minus(footing.ground)
  edge.trimmed(squares => not hopeful.avoiding(squares).gets_across())
}

// A search for squares that none of a group can go round, and that have little ice to spare.
type CutSearch { footings: List<Footing>, spare: [[Int; max_width]; max_length] }

fn CutSearch.new(ice: Ice, take footings: List<Footing>, lightest: LoadWeight) -> CutSearch {
  var search = CutSearch { footings, spare: [[0; max_width]; max_length] }
  for square in SquareSet.on(ice, _ => true) {
    search.spare[square.column][square.row] = spare_ice(ice.at(square), lightest)
  }

  search
}

fn CutSearch.route_round(self, cut: SquareSet) -> SquareSet? {
  for footing in @footings {
    if footing.avoiding(cut).shortest_route() is some(route) { return route }
  }

  none
}

// Adds squares to the cut until there's no route round it. They can't be `barred`, and together
// they have at most `budget` to spare.
fn CutSearch.extend(
  self,
  cut: SquareSet,
  barred: SquareSet,
  budget: Int,
  edit effort: Effort,
) -> SquareSet? {
  effort.spend(@footings.size * footing_effort)
  route = @route_round(cut) else return cut
  if @must_exceed(cut, barred, budget, edit effort) { return none }

  // One of this route's squares has to be in the cut. Once one has been tried, the rest bar it.
  var tried = barred
  for square in route.minus(barred) {
    left = budget - @spare[square.column][square.row]
    wider = cut.union(SquareSet.of([square]))
    if left >= 0 and @extend(wider, tried, left, edit effort) is some(found) { return found }
    tried.add(square)
  }

  none
}

// Shares out the spare ice among routes round the cut. Closing them all takes at least their
// shares, which rules out most searches at once.
fn CutSearch.must_exceed(
  self,
  cut: SquareSet,
  barred: SquareSet,
  budget: Int,
  edit effort: Effort,
) -> Bool {
  var unshared = @spare, used_up = cut, total = 0
  while @route_round(used_up) is some(route) {
    effort.spend(@footings.size * footing_effort)
    choices = route.minus(barred)
    share = choices.map(square => unshared[square.column][square.row]).min() else return true
    total += share
    if total > budget { return true }
    for square in choices {
      unshared[square.column][square.row] -= share
      if unshared[square.column][square.row] == 0 { used_up.add(square) }
    }
  }

  false
}
