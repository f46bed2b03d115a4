// A warning of a bottleneck, and its words.
import unicode/wrapping
import ./bottleneck { Bottleneck }
import ./ice { Square }
import ./party { Crosser, Party }
import ./position { Position }
import ./square_set { SquareSet }

const line_width = 79.0

// The squares would stop the party even if no other ice wore or melted.
pub data Warning { squares: List<Square>, basis: Basis }

// How a warning's squares were found.
pub type Basis =
  | counted(text: Text)  // By counting the ice that they can spare, as the text explains.
  | narrowed             // By a search, which left out every square that it could.
  | rough                // By a search, for which it was too hard to narrow them down.
  | kept                 // At an earlier position, whose warning named them.

// Joins words as in "a, b and c".
fn listed(words: [Text]) -> Text {
  last = words.last() else panic("there's something to list")
  if words.size == 1 { last } else { "{words[..words.size - 1].join(", ")} and {last}" }
}

fn place(squares: [Square]) -> Text { listed(squares.map(square => "{square}")) }

fn crossings_by(party: Party, crosser: Crosser) -> Text {
  name = party.name_of(crosser)
  if crosser != :guide or party.children.all(child => not child.is_waiting()) { return name }
  returns = party.lone_crossings_left()
  if returns == 1 { "{name} going back" } else { "{name} going back {returns} times" }
}

fn reason(position: Position, neck: Bottleneck) -> Text {
  party = position.party
  who = listed(neck.caught(party).map(crosser => crossings_by(party, crosser)))
  supply = neck.supply(position.ice)
  if supply == 0 { return "It won't bear {who}, and there's no way round." }
  "There's no way round it for {who}. They would wear away {neck.demand(party)}, "
    + "and it can spare only {supply} before it's too thin for them."
}

// Explains the first bottleneck, and names the others.
pub fn counted(position: Position, necks: [Bottleneck]) -> Warning {
  var text = "Bottleneck at {place(necks[0].squares)}! {reason(position, necks[0])}"
  if necks.size > 1 {
    text.add(" Also too weak: {necks[1..].map(neck => place(neck.squares)).join("; ")}.")
  }

  Warning { squares: necks.flat_map(neck => neck.squares), basis: :counted(text) }
}

fn Warning.text(self) -> Text {
  match @basis {
    :counted(text) => text
    :narrowed | :rough | :kept =>
      "Bottleneck at {place(SquareSet.of(@squares).list())}! Whatever the order and the routes, "
        + "the ice there gives out before everyone is past."
  }
}

pub fn Warning.lines(self) -> List<Text> {
  wrapping.at_spaces(@text(), line_width, word => F64(word.char_count()))
}
