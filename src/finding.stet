// What the player has been told about a position. It carries over to the next, where a new search
// might give up.
import ./ice { Square }
import ./outlook { is_to_blame, stays_to_blame }
import ./position { Position, Stage, gets_everyone_across, leads_to }

pub type Finding =
  | nothing
  | dead_end(squares: List<Square>)  // A warning has named these.
  | way(plan: List<Stage>)           // A hint has set out on this.

// Returns what's still known after a crossing.
pub fn Finding.after(self, crossing: Stage) -> Finding {
  claim every position: Position {
    if @is_true_of(position) and leads_to(position, crossing.move, crossing.next) {
      result.is_true_of(crossing.next)
    }
  } by {
    if self is :dead_end(squares) {
      stays_to_blame(position, squares, crossing.move, crossing.next)
    }
  }

  :way(plan) = self else return self
  if plan.first()?.next == crossing.next { :way(plan[1..]) } else { :nothing }
}

pub spec fn Finding.is_true_of(self, position: Position) -> Bool {
  match self {
    :nothing => true
    :dead_end(squares) => is_to_blame(position, squares)
    :way(plan) => gets_everyone_across(position, plan)
  }
}

// Says that nothing was forgotten, though a dead end may now be blamed on other squares.
pub spec fn Finding.keeps(self, earlier: Finding) -> Bool {
  match earlier {
    :nothing => true
    :dead_end(_) => self is :dead_end(_)
    :way(_) => self == earlier
  }
}
