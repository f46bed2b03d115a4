// What a bottleneck is, and the proof that nobody finishes from behind one.
//
// A bottleneck is some squares that certain loads can't go round. Each crossing by such a load
// wears at least one of those squares. If the crossings that remain would wear away more than the
// squares can spare, the party is stuck.
part proofs/bottleneck

import ./footing { Footing }
import ./ice { Bank, Ice, Load, LoadWeight, Square, Thickness, heavy_weight, wear_of }
import ./ice { can_walk, is_in_stride, is_near_bank, is_no_thicker, left_after, spans }
import ./outlook { Plan, bears, is_lost, is_to_blame, left_if_firm, may_finish, may_lead_to }
import ./outlook { really_lost }
import ./party { Crosser, Party, has_to_cross, may_set_out, moved, weighed }
import ./position { Move, Position, Stage, can_finish }
import ./square_set { SquareSet }

// A load that can't go round the bottleneck, and all that it can reach from the west by trying to.
pub data Pen { load: Load, inside: SquareSet }

pub data Bottleneck {
  squares: List<Square>,
  lightest: LoadWeight,  // No load in `pens` weighs less.
  pens: List<Pen>,
}

// Returns the most that loads of this weight or more can wear away from a square.
pub fn spare_ice(thickness: Thickness, lightest: LoadWeight) -> Int {
  if thickness < lightest { return 0 }
  excess = thickness - lightest
  if lightest >= heavy_weight { excess / 2 * 2 + 2 } else { excess + 1 }
}

pub fn Bottleneck.supply(self, ice: Ice) -> Int {
  @squares.sum(square => spare_ice(ice.at(square), @lightest))
}

pub fn Bottleneck.catches(self, load: Load) -> Bool { @pens.any(pen => pen.load == load) }

// Returns those of the party whom it catches.
pub fn Bottleneck.caught(self, party: Party) -> List<Crosser> {
  claim every crosser: Crosser {
    result.has(crosser) == (has_to_cross(party, crosser) and @catches(weighed(party, crosser)))
  }

  party.crossers_left().filter(crosser => @catches(party.load_of(crosser)))
}

// Returns the least that one crossing wears away from the bottleneck.
fn Bottleneck.toll(self, load: Load) -> Int {
  claim 0 <= result <= 2

  if @catches(load) { wear_of(load.weight) } else { 0 }
}

// Returns the least that the crossings that remain will wear away from the bottleneck.
pub fn Bottleneck.demand(self, party: Party) -> Int {
  guide = party.guide
  party.walkers.sum(walker => if walker.is_waiting() { @toll(walker.load()) } else { 0 })
    + party.children.sum(child => if child.is_waiting() {
      @toll(guide.load_with(child))
    } else {
      0
    })
    + party.lone_crossings_left() * @toll(guide.load())
}

// Says that the load can only leave the pen by stepping on one of `gates`.
spec fn is_shut_in(ice: Ice, gates: [Square], pen: Pen) -> Bool {
  (every from: Square {
    if pen.inside.has(from) and ice.has(from) { not is_near_bank(ice, pen.load, from, :east) }
  })
    and (every to: Square {
      if is_way_out(ice, gates, pen, to) { not is_near_bank(ice, pen.load, to, :west) }
    })
    and every from: Square {
      every to: Square {
        if pen.inside.has(from) and is_way_out(ice, gates, pen, to) {
          not is_in_stride(pen.load, from, to)
        }
      }
    }
}

spec fn is_way_out(ice: Ice, gates: [Square], pen: Pen, square: Square) -> Bool {
  ice.at(square) >= pen.load.weight and not pen.inside.has(square) and not gates.has(square)
}

fn Pen.is_closed(self, ice: Ice, gates: [Square]) -> Bool {
  claim if result { is_shut_in(ice, gates, self) }

  footing = Footing(ice, @load).avoiding(SquareSet.of(gates))
  ways_out = footing.one_step_from(@inside).intersection(footing.ground).minus(@inside)
  ways_out.is_empty() and @inside.intersection(footing.ends).is_empty()
}

pub fn Bottleneck.can_wear(self, firm: SquareSet) -> Bool {
  @squares.all(square => not firm.has(square))
}

// Checks that the party is stuck, so that whatever proposed the bottleneck needn't be trusted. If
// someone has no route at all, that's so whichever squares are named, so barrier.stet checks those.
pub fn Bottleneck.stops(self, position: Position) -> Bool {
  // No moves at all, in any order, get everyone across.
  claim if result { not can_finish(position) } by {
    stuck_is_lost(self, position, SquareSet())
    really_lost(position, SquareSet())
  }

  // That would be so even if no other squares wore or melted.
  claim if result { is_to_blame(position, @squares) } by {
    prove every firm: SquareSet {
      if @can_wear(firm) { is_lost(position, firm) }
    } by {
      // The count looks only at these squares, so it holds whichever others are firm.
      stuck_is_lost(self, position, firm)
    }
  }

  // Those whom it names have no route that goes round it.
  claim if result {
    every pen in @pens {
      every from: Bank {
        every route: List<Square> {
          if can_walk(position.ice, pen.load, from, route) { steps_on(route, @squares) }
        }
      }
    }
  } by {
    prove every pen in @pens {
      every from: Bank {
        every route: List<Square> {
          if can_walk(position.ice, pen.load, from, route) { steps_on(route, @squares) }
        }
      }
    } by {
      no_way_round(position.ice, @squares, pen, from, route)
    }
  }

  @pens.all(pen => pen.load.weight >= @lightest and pen.is_closed(position.ice, @squares))
    and @demand(position.party) > @supply(position.ice)
}

spec fn steps_on(route: [Square], squares: [Square]) -> Bool {
  any step in route { squares.has(step) }
}
