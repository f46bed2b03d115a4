// Finds a way to get everyone across, by trying every order and every route that could matter.
import ./ice { Misstep }
import ./party { Crosser, Party }
import ./position { Move, Position, Stage, gets_everyone_across, leads_to }
import ./routes { direct_routes }
import ./square_set { SquareSet }
import ./survey

pub fn solve(position: Position) -> List<Stage>? {
  claim if result is some(plan) { gets_everyone_across(position, plan) }

  var dead_ends = Set<Position>()
  finish(position, SquareSet(), edit dead_ends)
}

// If the party can't get across, returns squares whose wearing is enough to stop it, even if all
// the other ice stayed as it is. None of them can be left out.
pub fn fatal_squares(position: Position) -> SquareSet? {
  if solve(position) is not none { return none }
  all = SquareSet.on(position.ice, square => position.ice.at(square) > 0)
  all.trimmed(wearing => {
    var dead_ends = Set<Position>()
    finish(position, all.minus(wearing), edit dead_ends) is none
  })
}

// Searches for a plan, supposing that the `firm` squares never wear or melt.
fn finish(position: Position, firm: SquareSet, edit dead_ends: Set<Position>) -> List<Stage>? {
  claim if firm.is_empty() and result is some(plan) { gets_everyone_across(position, plan) }

  if position.party.is_across() { return [] }
  if dead_ends.has(position) or survey.has_bottleneck(position, firm) { return none }
  for crosser in useful_crossers(position.party) {
    for route in direct_routes(position, crosser) {
      move = Move { crosser, route }
      next = advance(position, move, firm) else continue
      if finish(next, firm, edit dead_ends) is some(rest) { return [Stage { move, next }] + rest }
    }
  }

  dead_ends.add(position)
  none
}

// Makes a move along a direct route. Returns none if the stove melts it from under its own carrier.
fn advance(position: Position, move: Move, firm: SquareSet) -> Position? {
  claim if firm.is_empty() and result is some(next) { leads_to(position, move, next) }

  if firm.is_empty() {
    return position.after(move) catch e {
      if e is Misstep(:too_thin(_, _)) { return none }
      panic("a direct route keeps the other rules")
    }
  }

  load = position.party.load_of(move.crosser)
  var ice = position.ice
  for step in move.route {
    if ice.at(step) < load.weight { return none }
    ice.step_on(load, step)
    for square in SquareSet.of([step]).spread(1).within(firm) { ice.restore(square, position.ice) }
  }

  party = position.party.after_crossing(move.crosser) catch _ { panic("the crosser is free to go") }
  Position { ice, party }
}

// Returns those who can set out now and bring the end nearer, heaviest first.
fn useful_crossers(party: Party) -> List<Crosser> {
  has_child_to_lead = party.guide.is_waiting() and party.children.any(child => child.is_waiting())
  party.crossers_left()
    .filter(crosser => match crosser {
      :walker(_) => true
      :guide_with(_) => has_child_to_lead
      :guide => not has_child_to_lead
    })
    .sorted_by(crosser => -party.load_of(crosser).weight)
}
