// Decides whether to warn of a bottleneck, and puts it into words.
import unicode/wrapping
import ./bottleneck { Bottleneck }
import ./effort { Effort, narrowing_effort }
import ./ice { Square }
import ./outlook { is_to_blame, needs_each }
import ./party { Crosser, Party }
import ./position { Position, Stage, can_finish, gets_everyone_across }
import ./solver
import ./square_set { SquareSet }
import ./survey

const line_width = 79.0

pub data Warning {
  squares: List<Square>,
  text: Text,
  is_rough: Bool = false,  // It was too hard to narrow the squares down.
}

pub type Verdict = passable(plan: List<Stage>) | stuck(Warning)

// Joins words as in "a, b and c".
fn listed(words: [Text]) -> Text {
  last = words.last() else panic("there's something to list")
  if words.size == 1 { last } else { "{words[..words.size - 1].join(", ")} and {last}" }
}

fn place(squares: [Square]) -> Text { listed(squares.map(square => "{square}")) }

fn crossings_by(party: Party, crosser: Crosser) -> Text {
  name = party.name_of(crosser)
  if crosser != :guide or party.children.all(child => not child.is_waiting()) { return name }
  returns = party.lone_crossings_left()
  if returns == 1 { "{name} going back" } else { "{name} going back {returns} times" }
}

fn reason(position: Position, neck: Bottleneck) -> Text {
  party = position.party
  who = listed(neck.caught(party).map(crosser => crossings_by(party, crosser)))
  supply = neck.supply(position.ice)
  if supply == 0 { return "It won't bear {who}, and there's no way round." }
  "There's no way round it for {who}. They would wear away {neck.demand(party)}, "
    + "and it can spare only {supply} before it's too thin for them."
}

// Explains the first bottleneck, and names the others.
fn counted(position: Position, necks: [Bottleneck]) -> Warning {
  var text = "Bottleneck at {place(necks[0].squares)}! {reason(position, necks[0])}"
  if necks.size > 1 {
    text.add(" Also too weak: {necks[1..].map(neck => place(neck.squares)).join("; ")}.")
  }

  Warning { squares: necks.flat_map(neck => neck.squares), text }
}

// Names squares that are enough to stop the party, without saying why.
pub fn blaming(squares: [Square], is_rough: Bool) -> Warning {
  text = "Bottleneck at {place(SquareSet.of(squares).list())}! Whatever the order and the routes, "
    + "the ice there gives out before everyone is past."
  Warning { squares, text, is_rough }
}

// Counting the spare ice finds most bottlenecks, and says why. It takes a search to find those that
// come of the stove's melting, of the order of the guide's trips, or of several places together.
// Fails with TooHard if it can't tell.
pub fn check(position: Position) -> Verdict {
  // There's a warning exactly when no moves, in any order and by any routes, get everyone across.
  claim if succeeds { (result is :stuck(_)) == not can_finish(position) }
  claim if succeeds and result is :passable(plan) { gets_everyone_across(position, plan) }
  claim if succeeds and result is :passable(_) { solver.finds_plan(position) }

  // The squares that it names would stop the party even if no other ice wore or melted.
  claim if succeeds and result is :stuck(warning) { is_to_blame(position, warning.squares) }

  // It names just the bottlenecks that counting finds, or else no square that could be left out.
  claim if succeeds and result is :stuck(warning) and survey.bottlenecks(position) returns necks {
    if necks.is_empty() {
      warning.is_rough or needs_each(position, warning.squares)
    } else {
      warning.squares == necks.flat_map(neck => neck.squares)
    }
  }

  necks = survey.bottlenecks(position)
  if not necks.is_empty() { return :stuck(counted(position, necks)) }

  var effort = Effort()
  firm = match solver.solve(position, edit effort) {
    :found(plan) => return :passable(plan)
    :lost(firm) => firm
  }

  effort = Effort(narrowing_effort)
  solver.Blame { squares, is_rough } = solver.fatal_squares(position, firm, edit effort)
  :stuck(blaming(squares, is_rough))
}

pub fn Warning.lines(self) -> List<Text> {
  wrapping.at_spaces(@text, line_width, word => F64(word.char_count()))
}
