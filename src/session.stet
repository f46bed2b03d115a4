// A game on each bridge, one of which is open. A bridge that's left stays as it was, so that
// nothing brings ice back but an undo.
import ./bridge { Bridge }
import ./finding { Finding }
import ./game { Game, Turn, extends_crossings, is_same_play, keeps_findings, keeps_to_plan }
import ./ice { Misstep, is_no_thicker }
import ./party { Holdup }
import ./position { Move, is_legal, leads_to }
import ./refusal { Refusal }

pub type Session { pub readonly games: List<Game>, pub readonly current: Size = 0 }
  claim @current < @games.size

pub fn Session.new(bridges: [Bridge]) -> Session {
  proved require bridges.size > 0

  Session { games: bridges.map(bridge => Game(bridge)) }
}

pub fn Session.game(self) -> read Game { @games[@current] }

// Returns the first bridge after the open one that isn't crossed yet, going round from the last to
// the first.
pub fn Session.next_uncrossed(self) -> Size? {
  claim if result is some(at) { at < @games.size }

  for ahead in 1..=@games.size {
    at = (@current + ahead) % @games.size
    if not @games[at].position.party.is_across() { return at }
  }

  none
}

// Where a loaded game went.
pub type Placement =
  | replaced                      // In the place of a game that it extends.
  | added                         // At the end, since no bridge has its starting ice and party.
  | played_differently(at: Size)  // At the end, though some have them. This is the first of those.

// Opens a game in place of the first that it extends, or else at the end of the list.
pub fn Session.put(edit self, take game: Game) -> Placement {
  claim @game() == old game and is_one_load_on(self, old self)
  claim every at, earlier in old @games {
    is_no_thicker(@games[at].position.ice, earlier.position.ice)
      and extends_crossings(@games[at], earlier)
  }

  var placement = Placement.added
  for at in 0..@games.size {
    if game.extends(@games[at]) {
      @games[at] = game
      @current = at
      return :replaced
    }

    if placement == :added and game.bridge.start.has_same_ice_and_party(@games[at].bridge.start) {
      placement = :played_differently(at)
    }
  }

  @games.push(game)
  @current = @games.size - 1
  placement
}

// Says that only the open game is new. It took the place of the first that it extends, and was
// added at the end only if there was none.
pub spec fn is_one_load_on(later: Session, earlier: Session) -> Bool {
  loaded = later.game()
  (every at, game in earlier.games { at >= later.current or not loaded.extends(game) })
    and if earlier.games.get(later.current) is some(replaced) {
      loaded.extends(replaced)
        and later.games.size == earlier.games.size
        and every at, game in earlier.games { at == later.current or later.games[at] == game }
    } else {
      later.games == earlier.games + [loaded]
    }
}

pub fn Session.remember(edit self, take finding: Finding) {
  proved require finding.is_true_of(@game().position) and finding.keeps(@game().finding())
  claim @game().finding() == old finding and has_only_learned(self, old self)

  @games[@current].remember(finding)
}

// Says that the same bridge is open, with none of its findings lost, and the others are untouched.
spec fn changes_only_open_game(later: Session, earlier: Session) -> Bool {
  later.current == earlier.current
    and later.games == earlier.games.with_item_at(earlier.current, later.game())
    and later.game().bridge == earlier.game().bridge
    and keeps_findings(later.game(), earlier.game())
}

// Says that nothing has changed but the open game's findings, none of which was lost.
pub spec fn has_only_learned(later: Session, earlier: Session) -> Bool {
  changes_only_open_game(later, earlier) and is_same_play(later.game(), earlier.game())
}

// Like `undo`, `open` and `open_next`, this fails with a Refusal, and then changes nothing.
pub fn Session.cross(edit self, move: Move) {
  spec was = (old self).game()
  claim succeeds == (is_legal(was.position, move) and not was.position.party.is_across())
  claim if succeeds {
    leads_to(was.position, move, @game().position)
      and @game().turns == was.turns + [Turn { before: was.position, move }]
      and keeps_to_plan(@game(), was, move)
  } else {
    self == old self
  }

  claim changes_only_open_game(self, old self)

  // Ice never grows back except by undo.
  claim is_no_thicker(@game().position.ice, was.position.ice)

  if @game().position.party.is_across() { fail Refusal.already_won }
  @games[@current].play(move) catch e {
    fail match e {
      Holdup(holdup) => Refusal.holdup(holdup)
      Misstep(misstep) => Refusal.misstep(move.crosser, misstep)
    }
  }
}

pub fn Session.undo(edit self, count: Size) {
  spec was = (old self).game()
  claim succeeds == (1 <= count <= was.turns.size)
  claim if succeeds {
    @game().position == was.turns[was.turns.size - count].before
      and @game().turns == was.turns[..was.turns.size - count]
  } else {
    self == old self
  }

  claim changes_only_open_game(self, old self)

  made = @game().turns.size
  if not (1 <= count <= made) { fail Refusal.too_few_crossings(made) }
  @games[@current].undo(count)
}

pub fn Session.open(edit self, number: Int) {
  claim succeeds == (1 <= number <= @games.size)
  claim @games == old @games
  claim if succeeds { @current == number - 1 } else { self == old self }

  if not (1 <= number <= @games.size) { fail Refusal.no_such_bridge(@games.size) }
  @current = number - 1
}

pub fn Session.open_next(edit self) {
  claim @games == old @games
  claim if fails { self == old self }

  @current = @next_uncrossed() else fail Refusal.all_crossed
}
