// What the game knows of a position. judging.stet finds it out, and a Game remembers it.
import ./outlook { is_to_blame, stays_to_blame }
import ./position { Position, Stage, gets_everyone_across, leads_to }
import ./warning { Warning }

pub type Finding =
  | unknown                         // It hasn't been judged, or it was too hard to.
  | way(plan: Frozen<List<Stage>>)  // These crossings get everyone over.
  | dead_end(Warning)               // No crossings do.

// A plan is frozen so that it needn't be copied for each screen that's shown.
pub fn way_by(take plan: List<Stage>) -> Finding { :way(Frozen.of(plan)) }

// Returns what's still known after a crossing, where a new search might give up.
pub fn Finding.after(self, crossing: Stage) -> Finding {
  claim every position: Position {
    if @is_true_of(position) and leads_to(position, crossing.move, crossing.next) {
      result.is_true_of(crossing.next)
    }
  } by {
    if self is :dead_end(warning) {
      stays_to_blame(position, warning.squares, crossing.move, crossing.next)
    }
  }

  // A warning keeps its squares, but not its reasoning, which was about the ice as it was.
  claim if self is :dead_end(warning) {
    result is :dead_end(kept) and kept.squares == warning.squares and kept.basis == :kept
  }

  match self {
    :way(plan) if plan.first()?.next == crossing.next => way_by(plan[1..])
    :way(_) | :unknown => :unknown
    :dead_end(warning) => :dead_end(Warning { squares: warning.squares, basis: :kept })
  }
}

pub spec fn Finding.is_true_of(self, position: Position) -> Bool {
  match self {
    :unknown => true
    :dead_end(warning) => is_to_blame(position, warning.squares)
    :way(plan) => gets_everyone_across(position, plan)
  }
}

// Says that nothing was forgotten, though a dead end may now be blamed on other squares.
pub spec fn Finding.keeps(self, earlier: Finding) -> Bool {
  match earlier {
    :unknown => true
    :dead_end(_) => self is :dead_end(_)
    :way(_) => self == earlier
  }
}
