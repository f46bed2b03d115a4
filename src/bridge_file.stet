// The text of a bridge file. Whether its bridge can be crossed, and its crossings made, is for
// loading.stet to say.
import ./command { is_command_word, quoted }
import ./game { Game }
import ./ice { Ice, Square, max_length, max_width }
import ./party { Party, Traveler }
import ./position { Position }

pub const max_file_bytes = 64 * 1024
const max_text_chars = 79
const max_name_letters = 12
const max_travelers = 8
const byte_order_mark = "\u{feff}"

// What follows the word `cross`, as a player would type it.
pub data Crossing { line_number: Size, text: Text }

pub data BridgeFile { title: Text, story: Text?, start: Position, crossings: List<Crossing> }

// Why a file is refused, and the line to blame, if there is one.
pub data Flaw { reason: Text, line_number: Size? = none }

fn flaw(reason: Str) -> Flaw { Flaw { reason } }

// What the lines so far have given.
type Parts {
  title: Text? = none,
  story: Text? = none,
  guide: Traveler? = none,
  walkers: List<Traveler> = [],
  children: List<Traveler> = [],
  rows: List<Text> = [],
  crossings: List<Crossing> = [],
}

fn parse_text(kind: Str, text: Str, earlier: Text?) -> Text {
  if earlier is not none { fail flaw("there's a {kind} already.") }
  if not (1 <= text.char_count() <= max_text_chars) {
    fail flaw("a {kind} has 1 to {max_text_chars} characters.")
  }

  text
}

fn parse_digit(kind: Str, word: Str, highest: Int) -> Int {
  if word.size == 1 and word.to_int() is some(number) and 1 <= number <= highest { return number }
  fail flaw("a {kind} is 1 to {highest}.")
}

fn parse_traveler(text: Str) -> Traveler {
  words = text.words().list()
  has_stove = words.size == 4 and words[3].equals_no_case_ascii("stove")
  if words.size != 3 and not has_stove {
    fail flaw("a traveler has a name, a weight, a stride and perhaps the word stove.")
  }

  name = words[0]
  if name.size > max_name_letters or not name.bytes.all(byte => byte is 'a'..='z' | 'A'..='Z') {
    fail flaw("a name has 1 to {max_name_letters} letters, a to z.")
  }

  if is_command_word(name) or name.equals_no_case_ascii("with") {
    fail flaw("{quoted(name)} is one of the game's words, so it can't be a name.")
  }

  weight = parse_digit("weight", words[1], 9)
  Traveler { name, weight, stride: parse_digit("stride", words[2], 3), has_stove }
}

// Reads a traveler who has to fit in with those before.
fn Parts.newcomer(self, text: Str) -> Traveler {
  traveler = parse_traveler(text)
  var others = @walkers + @children
  if @guide is some(guide) { others.push(guide) }
  if others.size == max_travelers { fail flaw("a party has at most {max_travelers} travelers.") }
  if others.any(other => other.name.equals_no_case_ascii(traveler.name)) {
    fail flaw("someone is called {traveler.name} already.")
  }

  if traveler.has_stove and others.any(other => other.has_stove) {
    fail flaw("someone has the stove already.")
  }

  traveler
}

fn Parts.add_row(edit self, row: Str) {
  marks = row.words().list()
  if not (1 <= marks.size <= max_length) { fail flaw("a row has 1 to {max_length} squares.") }
  for mark in marks {
    if mark.size > 1 or mark[0] is not ('1'..='9' | '~') {
      fail flaw("a square is 1 to 9 or ~, and {quoted(mark)} isn't.")
    }
  }

  if @rows.size == max_width { fail flaw("the ice has at most {max_width} rows.") }
  if @rows.first() is some(first) and first.words().count() != marks.size {
    fail flaw("this row isn't the same length as the first.")
  }

  @rows.push(row)
}

fn Parts.add_line(edit self, line_number: Size, bytes: [u8]) {
  line = (bytes.utf8() else fail flaw("it isn't UTF-8 text.")).trim()
  keyword = line.words().first() else return
  rest = line[keyword.size..].trim()
  match keyword.lower_ascii() {
    "title" => @title = parse_text("title", rest, @title)
    "story" => @story = parse_text("story", rest, @story)
    "guide" if @guide is not none => fail flaw("there's a guide already.")
    "guide" => @guide = @newcomer(rest)
    "walker" => @walkers.push(@newcomer(rest))
    "child" => @children.push(@newcomer(rest))
    "ice" => @add_row(rest)
    "cross" => {
      if not command.begins_with_name(rest) { fail flaw("a crossing begins with a name.") }
      @crossings.push(Crossing { line_number, text: rest })
    }
    else => fail flaw("a line begins with title, story, guide, walker, child, ice or cross.")
  }
}

// Fails with the first malformed line, or else with what's lacking.
pub fn parse(contents: [u8]) -> BridgeFile {
  var parts = Parts {}, line_number = 0
  for line in (contents.strip_prefix(byte_order_mark) else contents).split('\n') {
    line_number += 1
    parts.add_line(line_number, line) catch e { fail Flaw { ..e, line_number } }
  }

  title = parts.title else fail flaw("it has no title.")
  guide = parts.guide else fail flaw("it has no guide.")
  if parts.rows.is_empty() { fail flaw("it has no ice.") }
  ice = Ice.parse(parts.rows.join("\n")) else panic("each row was checked")
  party = Party { guide, walkers: parts.walkers, children: parts.children }
  BridgeFile {
    title,
    story: parts.story,
    start: Position { ice, party },
    crossings: parts.crossings,
  }
}

fn traveler_line(keyword: Str, traveler: Traveler) -> Text {
  stove = if traveler.has_stove { " stove" } else { "" }
  "{keyword} {traveler.name} {traveler.weight} {traveler.stride}{stove}\n"
}

fn start_lines(start: Position) -> Text {
  Position { ice, party } = start
  var text = traveler_line("guide", party.guide)
  for walker in party.walkers { text.add(traveler_line("walker", walker)) }
  for child in party.children { text.add(traveler_line("child", child)) }
  for row in 0..ice.width {
    text.add("ice")
    for column in 0..ice.length {
      thickness = ice.at(Square { column, row })
      text.add(if thickness == 0 { " ~" } else { " {thickness}" })
    }

    text.add("\n")
  }

  text
}

pub fn write(game: Game) -> Text {
  bridge = game.bridge
  var text = "title {bridge.title}\n"
  if bridge.story is some(story) { text.add("story {story}\n") }
  text.add(start_lines(bridge.start))
  for turn in game.turns {
    text.add("cross {command.spell(bridge.start.party, turn.move)}\n")
  }

  text
}

// Says whether its crossings begin with all of the game's, and it has further ones, legal or not.
// It compares the lines as they're read, since a file with an illegal crossing makes no Game.
pub fn BridgeFile.strictly_extends_crossings(self, game: Game) -> Bool {
  claim result
    == (@crossings.size > game.turns.size and every at, turn in game.turns {
      command.parse(game, @crossings[at].text) returns :cross(move) and move == turn.move
    })

  if @crossings.size <= game.turns.size { return false }
  for at, turn in game.turns {
    order = command.parse(game, @crossings[at].text) catch _ { return false }
    if order != :cross(turn.move) { return false }
  }

  true
}
