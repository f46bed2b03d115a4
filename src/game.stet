// One attempt at a bridge, which remembers every crossing so that it can be undone.
part proofs/game

import ./bridge { Bridge }
import ./finding { Finding, way_by }
import ./ice { is_no_thicker, squares_settle_ice }
import ./party { weighs_the_same }
import ./position { Move, Position, Stage, is_legal, leads_to }

pub data Turn { before: Position, move: Move }

pub type Game {
  pub readonly bridge: Frozen<Bridge>,
  pub readonly position: Position,
  pub readonly turns: List<Turn> = [],

  // What's known without a search, at the start and after each crossing: a warning that was given,
  // the rest of a hint's plan, or else the rest of the bridge's own.
  pub readonly findings: List<Finding>,
}
  // However a game was made, legal crossings lead from its bridge's start to where it stands.
  claim is_history(@bridge.start, @turns, @position)

  claim @findings.size == @turns.size + 1 and @findings[0] is :way(_)
  claim every made, turn in @turns { @findings[made].is_true_of(turn.before) }
  claim @findings[@turns.size].is_true_of(@position)

  // No crossing makes a warning go away.
  claim every made in 0..@turns.size {
    if @findings[made] is :dead_end(_) { @findings[made + 1] is :dead_end(_) }
  }

spec fn is_history(start: Position, turns: [Turn], now: Position) -> Bool {
  if turns.is_empty() { return now == start }
  last = turns[turns.size - 1]
  turns[0].before == start
    and (every i in 1..turns.size {
      leads_to(turns[i - 1].before, turns[i - 1].move, turns[i].before)
    })
    and leads_to(last.before, last.move, now)
}

pub fn Game.new(take bridge: Bridge) -> Game {
  Game { position: bridge.start, findings: [way_by(bridge.plan)], bridge: Frozen.of(bridge) }
}

// Returns the position after the first `made` crossings.
pub fn Game.position_after(self, made: Size) -> read Position {
  require made <= @turns.size

  if made == @turns.size { @position } else { @turns[made].before }
}

pub fn Game.finding(self) -> read Finding { @findings[@turns.size] }

// Keeps a finding for as long as the crossings so far stand.
pub fn Game.remember(edit self, take finding: Finding) {
  proved require finding.is_true_of(@position) and finding.keeps(@finding())
  claim is_same_play(self, old self)
  claim @findings == (old @findings).with_item_at(@turns.size, old finding)

  @findings[@turns.size] = finding
}

// Says whether this has the other's starting ice and party, and `extends_crossings` from there.
pub fn Game.extends(self, other: Game) -> Bool {
  claim result
    == (@bridge.start.has_same_ice_and_party(other.bridge.start) and extends_crossings(self, other))
  claim if result { is_no_thicker(@position.ice, other.position.ice) } by {
    same_crossings_wear_alike(self, other, other.turns.size)
    only_thins(self, other.turns.size)
  }

  @bridge.start.has_same_ice_and_party(other.bridge.start)
    and @turns.first_items(other.turns.size).map(turn => turn.move)
      == other.turns.map(turn => turn.move)
}

pub fn Game.play(edit self, move: Move) {
  require @position.party.has(move.crosser)
  claim succeeds == is_legal(old @position, move)
  claim if succeeds { leads_to(old @position, move, @position) }
  claim if succeeds {
    @turns == old @turns + [Turn { before: old @position, move }]
  }

  claim if succeeds {
    carried = (old self).finding().after(Stage { move, next: @position })
    known = if carried == :unknown { @bridge.finding_at(@turns.size, @position) } else { carried }
    @findings == old @findings + [known]
  }

  claim if succeeds { keeps_to_plan(self, old self, move) }
  claim @bridge == old @bridge
  claim if fails { self == old self }
  claim is_no_thicker(@position.ice, old @position.ice)

  next = @position.after(move)
  proof if @finding() is :way(plan) and plan.first() is some(stage) and stage.move == move {
    squares_settle_ice(next.ice, stage.next.ice)
  }

  var finding = @finding().after(Stage { move, next })
  if finding == :unknown { finding = @bridge.finding_at(@turns.size + 1, next) }
  @findings.push(finding)
  @turns.push(Turn { before: @position, move })
  @position = next
}

// Takes back the last `count` crossings.
pub fn Game.undo(edit self, count: Size) {
  require 1 <= count <= @turns.size
  spec kept = old @turns.size - count
  claim @position == (old @turns)[kept].before
  claim @turns == (old @turns)[..kept]
  claim @findings == (old @findings)[..=kept]
  claim @bridge == old @bridge

  first_undone = @turns.size - count
  @position = @turns[first_undone].before
  @turns.truncate(first_undone)
  @findings.truncate(first_undone + 1)
}

// The ways in which a game may change, as claims state them.

// Says that only their findings may differ.
pub spec fn is_same_play(a: Game, b: Game) -> Bool {
  a.bridge == b.bridge and a.turns == b.turns and a.position == b.position
}

pub spec fn is_one_crossing_on(later: Game, earlier: Game) -> Bool {
  turn = later.turns.last() else return false
  later.bridge == earlier.bridge
    and later.turns == earlier.turns + [turn]
    and turn.before == earlier.position
    and leads_to(earlier.position, turn.move, later.position)
}

pub spec fn is_taken_back(later: Game, earlier: Game) -> Bool {
  kept = later.turns.size
  later.bridge == earlier.bridge
    and kept < earlier.turns.size
    and later.turns == earlier.turns[..kept]
    and later.position == earlier.turns[kept].before
    and (later.finding() == earlier.findings[kept] or later.finding() is :dead_end(_))
}

// Says that the later game's crossings begin with all of the earlier one's, and perhaps go on.
// A load asks for this and the same start, by `Game.extends`. A save looks for this and at least
// one more crossing in the old file, by `BridgeFile.strictly_extends_crossings`.
pub spec fn extends_crossings(later: Game, earlier: Game) -> Bool {
  earlier.turns.size <= later.turns.size
    and every at, turn in earlier.turns { later.turns[at].move == turn.move }
}

// Says that nothing was forgotten but what was found after crossings that have been undone.
pub spec fn keeps_findings(later: Game, earlier: Game) -> Bool {
  every made in 0..=min(later.turns.size, earlier.turns.size) {
    later.findings[made].keeps(earlier.findings[made])
  }
}

// Says that if the move was next in a hint's plan, the rest of that plan is still known.
pub spec fn keeps_to_plan(later: Game, earlier: Game, move: Move) -> Bool {
  :way(plan) = earlier.finding() else return true
  plan.is_empty() or plan[0].move != move or (later.finding() is :way(rest) and rest == plan[1..])
}
