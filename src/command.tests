import ./helpers { game_at, ice_of, move_of, traveler }
import ./position { Position }

fn new_game() -> Game {
  party = Party {
    guide: traveler("Ada", 2),
    walkers: [traveler("Bo", 4), traveler("Mo", 3)],
    children: [traveler("Pip", 1), traveler("Kit", 1)],
  }

  game_at(Position { ice: ice_of("5 5 5 / 5 5 5"), party })
}

fn complaint(line: Str) -> Text {
  _ = parse(new_game(), line) catch e { return e.message }
  "accepted"
}

test "a move is a name and its squares, in either case" {
  expect parse(new_game(), "ada a1 b1") == :cross(move_of(:guide, "a1 b1"))
  expect parse(new_game(), "  MO\tA2, b2,c2 ") == :cross(move_of(:walker(1), "a2 b2 c2"))
  expect parse(new_game(), "Ada with Kit c1") == :cross(move_of(:guide_with(1), "c1"))
}

test "a move that's spelled out reads back" {
  game = new_game()
  move = move_of(each(Crosser.guide, :walker(0), :walker(1), :guide_with(1)), "a1 b2 c1")
  expect parse(game, spell(game.position.party, move)) == :cross(move)
}

test "the other commands" {
  game = new_game()
  expect parse(game, each("", " ", "look")) == :look
  expect parse(game, "undo") == :undo(1) and parse(game, "undo 3") == :undo(3)
  expect parse(game, "bridge 2") == :open(2) and parse(game, "bridges") == :list
}

test "a file is the rest of the line, with its case, spaces and commas" {
  expect parse(new_game(), " LOAD \t My  Bridge, v2.ice \r") == :load("My  Bridge, v2.ice")
  expect parse(new_game(), "load ,") == :load(",")
  expect complaint(each("load", "Load ", "load,x", ", load x"))
    == "Say which file to load, as in: load thin.ice"
}

test "each mistake says what's wrong" {
  expect complaint("zed a1") == `"zed" isn't a command or one of this party. Try: help`
  expect complaint("pip a1") == "Pip is too young to cross alone. Begin with: ada with pip"
  expect complaint("bo with pip a1") == "Only Ada, the guide, can lead a child."
  expect complaint("ada with bo a1") == `"bo" isn't a child of this party.`
  expect complaint("ada a1 d1") == `"d1" isn't a square. This bridge runs from a1 to c2.`
  expect complaint("ada a3") == `"a3" isn't a square. This bridge runs from a1 to c2.`
  expect complaint("bridge two") == "Give the bridge's number, as in: bridge 2"
  expect complaint("next one") == `That's more than "next" takes. Try: help`
  expect complaint(each("undo 0", "undo -1", "undo x", "undo 99999999999999999999"))
    == "Say how many crossings to take back, as in: undo 2"
}

test "a command's other name is still a command when more follows it" {
  word = each("exit", "rules", "?")
  expect complaint("{word} please") == "That's more than \"{word}\" takes. Try: help"
}

test "a control character isn't echoed" { expect not complaint("\u{1b}[2J").contains("\u{1b}") }
