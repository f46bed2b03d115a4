// The state of a puzzle between crossings, and the move that leads from one to the next.
import ./ice { Ice, Square, can_walk, is_no_thicker, is_same_size, left_after }
import ./party { Crosser, Party, may_set_out, moved, weighed, weighs_the_same }

pub data Position { ice: Ice, party: Party }

// Says whether both have the same ice and the same travelers in the same order, whatever the case
// of their names.
pub fn Position.has_same_ice_and_party(self, other: Position) -> Bool {
  claim if result { @ice == other.ice and weighs_the_same(@party, other.party) }

  @ice == other.ice and @party.in_lower_case() == other.party.in_lower_case()
}

pub data Move { crosser: Crosser, route: List<Square> }

pub spec fn is_legal(position: Position, move: Move) -> Bool {
  party = position.party
  from = if move.crosser == :guide { party.guide.bank } else { :west }
  may_set_out(party, move.crosser)
    and can_walk(position.ice, weighed(party, move.crosser), from, move.route)
}

// Says that the move is legal, and that `next` is what it leaves.
pub spec fn leads_to(position: Position, move: Move, next: Position) -> Bool {
  if not is_legal(position, move) { return false }
  load = weighed(position.party, move.crosser)
  next.party == moved(position.party, move.crosser)
    and is_same_size(next.ice, position.ice)
    and every square: Square {
      next.ice.at(square) == left_after(position.ice, load, move.route, square)
    }
}

// Fails with a Holdup or a Misstep if the rules don't allow the move.
pub fn Position.after(self, move: Move) -> Position {
  require @party.has(move.crosser)
  claim succeeds == is_legal(self, move)
  claim if succeeds { leads_to(self, move, result) }
  claim if succeeds { is_no_thicker(result.ice, @ice) }

  party = @party.after_crossing(move.crosser)
  ice = @ice.after_walk(@party.load_of(move.crosser), @party.start_of(move.crosser), move.route)
  Position { ice, party }
}

// A move, and the position that it leaves.
pub data Stage { move: Move, next: Position }

// Says that the plan's moves are legal, one after another, and leave everyone across.
pub spec fn gets_everyone_across(start: Position, plan: [Stage]) -> Bool {
  stage = plan.first() else return start.party.is_across()
  leads_to(start, stage.move, stage.next) and gets_everyone_across(stage.next, plan[1..])
}

// Says that some moves, in some order and by some routes, get everyone across.
pub spec fn can_finish(position: Position) -> Bool {
  any plan: List<Stage> { gets_everyone_across(position, plan) }
}
