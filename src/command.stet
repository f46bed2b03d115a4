// Reads a line that the player typed, and writes a move as the player would type it.
import printf
import ./game { Game }
import ./ice { Ice, Square }
import ./party { Crosser, Party, Traveler }
import ./position { Move }

pub type Command =
  | cross(Move)
  | undo(count: Size)
  | open(number: Int)
  | load(file: Text)
  | save(file: Text)
  | next
  | look
  | hint
  | list
  | help
  | quit

// A line that can't be obeyed, with what to tell the player.
pub data Mistake { message: Text }

fn mistake(message: Str) -> Mistake { Mistake { message } }

pub fn quoted(word: Str) -> Text { "\"{printf.replace_control_chars(word)}\"" }

fn find_name(travelers: [Traveler], word: Str) -> Size? {
  travelers.find_where(traveler => traveler.name.equals_no_case_ascii(word))
}

fn parse_alone(party: Party, name: Str) -> Crosser {
  if party.guide.name.equals_no_case_ascii(name) { return :guide }
  if find_name(party.walkers, name) is some(at) { return :walker(at) }
  at = find_name(party.children, name)
    else fail mistake("{quoted(name)} isn't a command or one of this party. Try: help")
  child = party.children[at].name
  pair = "{party.guide.name} with {child}".lower_ascii()
  fail mistake("{child} is too young to cross alone. Begin with: {pair}")
}

fn parse_pair(party: Party, leader: Str, child: Str) -> Crosser {
  if parse_alone(party, leader) != :guide {
    fail mistake("Only {party.guide.name}, the guide, can lead a child.")
  }

  at = find_name(party.children, child)
    else fail mistake("{quoted(child)} isn't a child of this party.")
  :guide_with(at)
}

fn parse_route(ice: Ice, names: [Str]) -> List<Square> {
  names.map(name => {
    if Square.parse(name) is some(square) and ice.has(square) { return square }
    corner = Square { column: ice.length - 1, row: ice.width - 1 }
    fail mistake("{quoted(name)} isn't a square. This bridge runs from a1 to {corner}.")
  })
}

fn parse_move(game: Game, words: [Str]) -> Move {
  party = game.position.party
  (crosser, route_at) = match words {
    [leader, "with", child, ..] => (parse_pair(party, leader, child), 3)
    else => (parse_alone(party, words[0]), 1)
  }

  Move { crosser, route: parse_route(game.position.ice, words[route_at..]) }
}

fn parse_count(word: Str) -> Size {
  if word.to_int() is some(number) and number >= 1 and Size.of(number) is some(count) {
    return count
  }

  fail mistake("Say how many crossings to take back, as in: undo 2")
}

// Returns the rest of the line, with its case, spaces and commas.
fn parse_file(verb: Str, line: Str) -> Text {
  typed = line.trim()
  if typed.words().first() is some(word) and word.equals_no_case_ascii(verb) and word != typed {
    return typed[word.size..].trim()
  }

  fail mistake("Say which file to {verb}, as in: {verb} thin.ice")
}

// Returns what a word means by itself, if it's a command. `made` counts the crossings so far.
fn command_named(made: Size, word: Str) -> Command? {
  match word {
    "look" => :look
    "undo" => :undo(1)
    "restart" => :undo(made)
    "bridge" | "bridges" => :list
    "next" => :next
    "hint" => :hint
    "help" | "rules" | "?" => :help
    "quit" | "exit" => :quit
    else => none
  }
}

// Returns none if the words aren't a command, and so have to be a crossing.
fn parse_command(made: Size, line: Str, words: [Str]) -> Command? {
  match words {
    [] => :look
    ["load", ..] => :load(parse_file("load", line))
    ["save", ..] => :save(parse_file("save", line))
    ["undo", "all"] => :undo(made)
    ["undo", count] => :undo(parse_count(count))
    ["bridge", number] =>
      :open(number.to_int() else fail mistake("Give the bridge's number, as in: bridge 2"))
    [word, ..] => {
      command = try command_named(made, word)
      if words.size > 1 {
        fail mistake("That's more than {quoted(word)} takes. Try: help")
      }

      command
    }
  }
}

// A word that's a command by itself is never taken for a name, whatever follows it.
pub proof fn command_is_no_name(made: Size, line: Str, words: [Str]) {
  require words.size > 0
  claim if parse_command(made, line, words[..1]) returns some(_) {
    not (parse_command(made, line, words) returns none)
  }
}

// This asks the parser, so that there's no second list of commands to keep in step with it.
pub fn is_command_word(word: Str) -> Bool {
  // Any count of crossings will do, since it only says how far `restart` goes. Only a command can
  // fail here, as `load` and `save` do for want of a file. Any other word gives none.
  command = parse_command(0, word, [word.lower_ascii()]) catch _ { return true }
  command is not none
}

// Says whether the line would be read as a crossing, or as a mistake in one.
pub fn begins_with_name(line: Str) -> Bool {
  text = line.replace(",", " ")
  text.words().first() is some(word) and not is_command_word(word)
}

// What a line means, as claims state it.

spec fn words_of(line: Str) -> [[u8]] { line.lower_ascii().replace(",", " ").word_list() }

pub spec fn asks_to_undo(line: Str) -> Bool {
  word = words_of(line).first() else return false
  word == "undo" or word == "restart"
}

pub spec fn asks_to_load(line: Str) -> Bool {
  words_of(line).first() is some(word) and word == "load"
}

pub spec fn asks_to_quit(line: Str) -> Bool {
  words_of(line) == ["quit"] or words_of(line) == ["exit"]
}

// Says that the words ask for just this many crossings to be taken back.
spec fn names_count(words: [[u8]], game: Game, count: Size) -> Bool {
  if words == ["undo"] { return count == 1 }
  if words == ["restart"] or words == ["undo", "all"] { return count == game.turns.size }
  words.size == 2 and parsed_int(words[1]) == count
}

spec fn names_bridge(words: [[u8]], number: Int) -> Bool {
  words.size == 2 and words[0] == "bridge" and parsed_int(words[1]) == number
}

spec fn names_route(words: [[u8]], route: [Square]) -> Bool {
  words.size == route.size and every i, word in words {
    word.size == 2 and word[0] == 'a' + route[i].column and word[1] == '1' + route[i].row
  }
}

spec fn is_called(traveler: Traveler, word: [u8]) -> Bool {
  traveler.name.equals_no_case_ascii(word)
}

// Says that the words name who makes the move, and then just its squares, in order.
spec fn names_move(words: [[u8]], party: Party, move: Move) -> Bool {
  if words.is_empty() or not party.has(move.crosser) { return false }
  match move.crosser {
    :guide => is_called(party.guide, words[0]) and names_route(words[1..], move.route)
    :walker(at) => is_called(party.walkers[at], words[0]) and names_route(words[1..], move.route)
    :guide_with(at) => words.size >= 3
      and is_called(party.guide, words[0])
      and is_called(party.children[at], words[2])
      and names_route(words[3..], move.route)
  }
}

pub fn parse(game: Game, line: Str) -> Command {
  claim if succeeds { (result is :undo(_)) == asks_to_undo(line) }
  claim if succeeds { (result is :load(_)) == asks_to_load(line) }
  claim (succeeds and result == :quit) == asks_to_quit(line)
  claim if succeeds and result is :cross(move) {
    names_move(words_of(line), game.position.party, move)
  }

  claim if succeeds and result is :undo(count) { names_count(words_of(line), game, count) }
  claim if succeeds and result is :open(number) { names_bridge(words_of(line), number) }
  claim if words_of(line) == ["undo"] { succeeds and result == :undo(1) }
  claim if words_of(line) == ["restart"] { succeeds and result == :undo(game.turns.size) }

  text = line.lower_ascii().replace(",", " ")
  words = text.words().list()
  parse_command(game.turns.size, line, words) else :cross(parse_move(game, words))
}

pub fn spell(party: Party, move: Move) -> Text {
  route = move.route.map(square => "{square}").join(" ")
  "{party.name_of(move.crosser)} {route}".lower_ascii()
}
