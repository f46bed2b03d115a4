// One attempt at a bridge, which remembers every crossing so that it can be undone.
import ./ice { is_no_thicker }
import ./position { Move, Position, is_legal, leads_to }

pub data Turn { before: Position, move: Move }

pub type Game { pub readonly position: Position, pub readonly turns: List<Turn> = [] }

pub fn Game.new(start: Position) -> Game { Game { position: start } }

pub fn Game.play(edit self, move: Move) {
  require @position.party.has(move.crosser)
  claim succeeds == is_legal(old @position, move)
  claim if succeeds { leads_to(old @position, move, @position) }
  claim if succeeds {
    @turns == old @turns + [Turn { before: old @position, move }]
  }

  claim if fails { self == old self }
  claim is_no_thicker(@position.ice, old @position.ice)

  next = @position.after(move)
  @turns.push(Turn { before: @position, move })
  @position = next
}

// Takes back the last `count` crossings.
pub fn Game.undo(edit self, count: Size) {
  require 1 <= count <= @turns.size
  spec kept = old @turns.size - count
  claim @position == (old @turns)[kept].before
  claim @turns == (old @turns)[..kept]

  first_undone = @turns.size - count
  @position = @turns[first_undone].before
  @turns.truncate(first_undone)
}

// The two ways in which a game may change, as claims state them.

pub spec fn is_one_crossing_on(later: Game, earlier: Game) -> Bool {
  turn = later.turns.last() else return false
  later.turns == earlier.turns + [turn]
    and turn.before == earlier.position
    and leads_to(earlier.position, turn.move, later.position)
}

pub spec fn is_taken_back(later: Game, earlier: Game) -> Bool {
  kept = later.turns.size
  kept < earlier.turns.size
    and later.turns == earlier.turns[..kept]
    and later.position == earlier.turns[kept].before
}
