import ./bridges { bridges }
import ./helpers { ice_of, move_of, thin_channel, traveler }

fn verdict(contents: [u8]) -> Text {
  _ = parse(contents) catch e { return "{e.line_number else 0}: {e.reason}" }
  "accepted"
}

// Tries these lines, with slashes between them, after the three that a file needs.
fn with_lines(lines: Str) -> Text {
  verdict("title T\nguide Ada 2 1\nice 5 5\n{lines.replace("/", "\n")}")
}

test "a file gives its title, story, party, ice and crossings" {
  party = Party {
    guide: traveler("Ada", 2),
    walkers: [traveler("Mo", 3, has_stove: true)],
    children: [traveler("Pip", 1)],
  }

  expect parse(thin_channel) == BridgeFile {
    title: "Thin Channel",
    story: "Who goes first?",
    start: Position { ice: ice_of("4 5 3 ~ / 5 6 6 5"), party },
    crossings: [Crossing { line_number: 8, text: "mo a2 b2 c2 d2" }],
  }
}

test "case, spacing, line endings and a byte-order mark make no difference" {
  plain = parse("title A  b\nguide Mo 3 1 stove\nice 4 ~")
  expect parse("\u{feff}ICE\t4  ~\r\n \r\n  Guide Mo 3 1 STOVE \r\nTitle  A  b \r\n") == plain
  expect plain.title == "A  b" and plain.story is none
}

test "a title or a story comes once, and has 1 to 79 characters" {
  expect with_lines("title U") == "4: there's a title already."
  expect with_lines("story a//story b") == "6: there's a story already."
  expect with_lines("story {"é".repeat(79)}") == "accepted"
  expect with_lines("story {"e".repeat(each(0, 80))}") == "4: a story has 1 to 79 characters."
}

test "a traveler has a name, a weight and a stride" {
  expect with_lines("walker Abcdefghijkl 9 3 stove/child Stove 1 1/child Ice 1 1") == "accepted"
  expect with_lines(each("walker", "walker Bo 2", "child Bo 2 1 oven", "child Bo 2 1 stove x"))
    == "4: a traveler has a name, a weight, a stride and perhaps the word stove."
  expect with_lines("walker {each("Abcdefghijklm", "a1", "Zoë", "Bo,")} 2 1")
    == "4: a name has 1 to 12 letters, a to z."
}

test "a weight or a stride is one digit, in its range" {
  expect with_lines("walker Bo {each("0", "10", "+2", "02", "x")} 1") == "4: a weight is 1 to 9."
  expect with_lines("walker Bo 2 {each("0", "4", "-1")}") == "4: a stride is 1 to 3."
}

test "no name is a command word" {
  name = each(
    "look",
    "Undo",
    "restart",
    "bridge",
    "bridges",
    "next",
    "hint",
    "help",
    "rules",
    "quit",
    "EXIT",
    "load",
    "Save",
    "With",
  )
  expect with_lines("child {name} 1 1")
    == "4: \"{name}\" is one of the game's words, so it can't be a name."
}

test "a party has one guide, one stove, and up to eight different names" {
  expect with_lines("guide Bo 2 1") == "4: there's a guide already."
  expect with_lines("child ADA 2 1") == "4: someone is called ADA already."
  expect with_lines("child Bo 1 1 stove/walker Cy 1 1 stove") == "5: someone has the stove already."
  seven = "b c d e f g h".words().map(name => "walker {name} 1 1").join("/")
  expect with_lines(seven) == "accepted"
  expect with_lines("{seven}/child i 1 1") == "11: a party has at most 8 travelers."
}

test "the ice has up to six equal rows of up to ten squares" {
  expect verdict("title T\nguide A 1 1\n{"ice 1 2 3 4 5 6 7 8 9 ~\n".repeat(6)}") == "accepted"
  expect with_lines("ice 1 1/".repeat(6)) == "9: the ice has at most 6 rows."
  expect with_lines("ice{" 1".repeat(each(0, 11))}") == "4: a row has 1 to 10 squares."
  expect with_lines(each("ice 1", "ice 1 1 1")) == "4: this row isn't the same length as the first."
  mark = each("0", "10", "+1", "1,", "é")
  expect with_lines("ice {mark} 1") == "4: a square is 1 to 9 or ~, and \"{mark}\" isn't."
}

test "a crossing can't be a command" {
  expect with_lines(
    "cross {each("", ",", "undo", ", RESTART", "bridge 2", "load x", "save x", "quit now", "?")}"
  ) == "4: a crossing begins with a name."
}

test "the first malformed line comes before anything that's lacking" {
  expect verdict("\nBuy milk.\nice 0")
    == "2: a line begins with title, story, guide, walker, child, ice or cross."
  expect verdict(concat(["\ntitle ", [0xff]])) == "2: it isn't UTF-8 text."
  expect verdict("") == "0: it has no title."
  expect verdict("title T\nice 1") == "0: it has no guide."
  expect verdict("title T\nguide A 1 1") == "0: it has no ice."
}

test "a game is written in the usual order, with its crossings" {
  var game = Game(bridges[3])
  game.play(move_of(:guide_with(0), "a2 b2 c2 d2 e2"))
  expect write(game) == """
    title Back for Pip
    story Ada can lead only one child at a time, so she'll have to come back.
    guide Ada 2 1
    child Pip 1 1
    child Kit 2 2
    ice 2 2 ~ 4 6
    ice 5 8 5 6 3
    ice ~ 2 7 2 ~
    cross ada with pip a2 b2 c2 d2 e2

    """
}

test "each of the nine bridges reads back" {
  for bridge in bridges {
    expect parse(write(Game(bridge)))
      == BridgeFile { title: bridge.title, story: bridge.story, start: bridge.start, crossings: [] }
  }
}
