// What the player has been told about a position. It carries over to the next, where a new search
// might give up.
import ./ice { Square }
import ./outlook { is_to_blame }
import ./position { Position }

pub type Finding = nothing | dead_end(squares: List<Square>)

pub spec fn Finding.is_true_of(self, position: Position) -> Bool {
  match self {
    :nothing => true
    :dead_end(squares) => is_to_blame(position, squares)
  }
}

// Says that nothing was forgotten, though a dead end may now be blamed on other squares.
pub spec fn Finding.keeps(self, earlier: Finding) -> Bool {
  match earlier {
    :nothing => true
    :dead_end(_) => self is :dead_end(_)
  }
}
