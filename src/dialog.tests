import random
import system { FakeDisk }
import ./bridge_file
import ./game { Game }
import ./helpers { move_of, thin_channel, wander }
import ./warning { Warning }

with Fs, Disk, FileInfo, FileControl = FakeDisk.new()

fn put(file: Str, contents: [u8]) { Fs.files[file] = contents }

// Types the lines, and returns the answer to the last.
fn type_in(edit session: Session, script: Str) -> List<Text> {
  var lines = List<Text>()
  for line in script.split(';') { lines = respond(edit session, line).lines }
  lines
}

fn answer(script: Str) -> List<Text> {
  var session = new_session()
  type_in(edit session, script)
}

const bruno_first = "bruno a1 b1 b2 c2 d2"
const first_bridge = "{bruno_first}; ada a2 b2 c2 d2"

test "the first bridge is won" {
  expect answer(first_bridge).last()
    == "Everyone is across, in 2 crossings! Type next for another bridge."
  expect answer("{first_bridge}; ada d2 c2 b2 a2")
    == ["Everyone is across already. Type next, or restart to try it again."]
}

test "a refused move says why" {
  expect answer("bruno a2")
    == ["Bruno would break through at a2: 2 of ice won't bear a weight of 4."]
  expect answer("ada a1 b1 c1 d1") == ["Ada would step into open water at d1."]
  expect answer("ada") == ["Name each square for Ada to step on, starting from the west bank."]
  expect answer("ada b1") == ["Ada can't reach b1 from the west bank with a stride of 1."]
  expect answer("ada a1 b2") == ["Ada can't get from a1 to b2 with a stride of 1."]
  expect answer("ada a1") == ["Ada can't reach the east bank from a1 with a stride of 1."]
  expect answer("{bruno_first}; bruno d2") == ["Bruno is already across. Only Ada can go back."]
  expect answer("bridge 4; ada with pip a2 b2 c2 d2 e2; ada with kit a2")
    == ["Ada is across, and has to go back alone first."]
}

test "undo and restart go back, as far as there were crossings" {
  expect answer("{first_bridge}; undo; look") == answer("{bruno_first}; look")
  expect answer("{first_bridge}; {each("undo 2", "undo all", "restart")}; look") == answer("look")
  expect answer(each("undo", "restart")) == ["There's nothing to undo."]
  expect answer("{bruno_first}; undo 2") == ["You've only made 1 crossing."]
}

test "a bridge that's left is found as it was" {
  expect answer("{bruno_first}; next; bridge 1") == answer("{bruno_first}; look")
  expect answer("{bruno_first}; bridge 2; bridges")[..2]
    == ["  1. First Ice (begun)", "> 2. Stepping Stones"]
  expect answer(each("bridge 0", "bridge 99", "bridge -9223372036854775808"))
    == ["The bridges are numbered 1 to {bridges.size}."]
}

test "next goes round, past the bridges that are crossed" {
  expect answer("{first_bridge}; bridge {bridges.size}; next") == answer("bridge 2")
}

test "any lines at all get an answer" (lines: List<Text>) {
  var session = new_session()
  for line in lines { expect not respond(edit session, line).lines.is_empty() }
}

test "a crossing that strands someone is marked on the map and explained, until it's undone" {
  expect answer("ada a1 b1 b2 c2 d2") == [
    "Ada crosses.",
    "",
    " west    a   b   c   d   east",
    "   1 ## [3] (4) [3]  ~  ##",
    "   2 ## [2] [3] [3] (4) ##",
    "   (n) just stepped on   [n] bottleneck",
    "",
    "                   weight  wear  stride",
    "   Ada    across        2     1       1  guide",
    "   Bruno  waiting       4     2       1",
    "",
    "Bottleneck at a1 and a2! It won't bear Bruno, and there's no way round. Also",
    "too weak: b2 and c1; c2.",
    "Type undo to take a crossing back.",
  ]
  expect answer("ada a1 b1 b2 c2 d2; undo; look") == answer("look")
}

test "a crossing carries the latest warning's squares, and an undo goes back to the one before" {
  var session = new_session(), earlier = List<Warning>()
  for line in ["ada a1 b1 b2 c2 d2", "ada d2 c2 b2 b1 a1"] {
    _ = type_in(edit session, line)
    :dead_end(warning) = judge(session.game()) else panic("Bruno is stranded")
    earlier.push(warning)
  }

  expect earlier[0].squares != earlier[1].squares
  session.cross(move_of(:guide, "a1 b1 b2 c2 d2"))
  expect session.game().finding() == :dead_end(Warning { ..earlier[1], basis: :kept })
  session.undo(2)
  expect session.game().finding() == :dead_end(earlier[0])
  session.undo(1)
  expect session == new_session()
}

test "a hint in a dead end says how far back to go" {
  expect answer("ada a1 b1 b2 c2 d2; hint") == ["They can't all get across from here. Try: undo 1"]
  expect answer("ada a2 b2 c2 d2; ada d2 c2 b2 b1 a1; hint")
    == ["They can't all get across from here. Try: undo 2"]
  expect answer("{first_bridge}; hint") == ["Everyone is across already."]
}

test "following the hints crosses every bridge, with no warning on the way" {
  set_time_limit(120s)
  var session = new_session(), screen = List<Text>()
  for number in 1..=bridges.size {
    expect session.current == number - 1
    while not session.game().position.party.is_across() {
      made = session.game().turns.size
      suggestion = respond(edit session, "hint").lines[0]
      screen = respond(edit session, suggestion.trim_prefix("Try: ")).lines
      expect session.game().turns.size == made + 1
      expect not screen.any(line => line.lower_ascii().contains("bottleneck"))
    }

    _ = respond(edit session, "next")
  }

  expect screen[screen.size - 1].ends_with("That was the last bridge, and the party is home.")
  expect respond(edit session, "next").lines == ["You've crossed every bridge."]
}

test "a load opens its bridge as `bridge N` would, at the end of the list if it's new" {
  put("thin.ice", thin_channel)
  expect answer("load thin.ice") == answer("load thin.ice; bridge 1; bridge 10")
  expect answer("load thin.ice")[..2] == ["Bridge 10 of 10: Thin Channel", "Who goes first?"]
  expect answer("load thin.ice; restart; load thin.ice; bridges")[9..]
    == ["> 10. Thin Channel (begun)"]
  expect answer("load thin.ice; bridge 9; next")[0] == "Bridge 10 of 10: Thin Channel"
  expect answer("load thin.ice; bridge 11") == ["The bridges are numbered 1 to 10."]
}

test "a save goes back to its bridge's place unless that would cost a crossing, and moves no other" {
  var session = new_session()
  _ = type_in(edit session, "{bruno_first}; save first; bridge 3; bruno a2 b2 b3 c3 d3 e3")
  saved = session.games
  (since, fits) = each(
    ("look", true),
    ("undo", true),
    ("ada a2 b2 c2 d2", false),
    ("restart; ada a1 b1 b2 c2 d2", false),
  )

  _ = type_in(edit session, "bridge 1; {since}; {each("look", "next")}")
  played = session.games
  screen = type_in(edit session, "load first")
  if fits {
    expect screen == answer("{bruno_first}; bridge 1")
    expect session.games == saved and session.current == 0
  } else {
    expect screen[0] == "Bridge 1 has been played differently, so I left it as it is."
    expect session.games == played + [saved[0]] and session.current == 9
  }
}

test "a route that leaves the same ice is still another, and the notice names the first bridge" {
  for at, route in ["a1 a2", "a2 a1", "a1"] {
    put("{at}", "title T\nguide Ada 1 1\nice 9\nice 9\ncross ada {route}")
  }

  expect answer("load 0; load 1; load 2")[..2]
    == ["Bridge 10 has been played differently, so I left it as it is.", "Bridge 12 of 12: T"]
  expect answer("load 0; load 1; load 2; load 1")[0] == "Bridge 11 of 12: T"
}

test "each of the nine bridges loads into its own place, with the same hints" {
  var session = new_session()
  for line in ["bridge {each(1..=bridges.size)}", "save mine"] { _ = respond(edit session, line) }
  var next_day = new_session()
  _ = respond(edit next_day, "load mine")
  expect next_day == session
}

test "a load and a save agree on which files have a bridge's starting ice and party" {
  (from, to, is_same) = each(
    ("Thin", "Other", true),
    ("story Who goes first?", "", true),
    ("cross mo a2 b2 c2 d2", "", true),
    ("Ada", "ADA", true),
    ("Mo", "mo", true),
    ("Pip", "pIP", true),
    ("3 ~", "3 1", false),
    ("9 9 9 9", "9 9 9 9\nice ~ ~ ~ ~", false),
    ("Pip", "Jo", false),
    ("Pip 1 1", "Pip 1 2", false),
    ("Ada 2", "Ada 1", false),
    ("child Pip", "walker Pip", false),
    (" stove", "", false),
    ("child Kit 1 1", "", false),
    ("Pip 1 1\nchild Kit", "Kit 1 1\nchild Pip", false),
  )

  original = thin_channel.replace("Pip 1 1", "Pip 1 1\nchild Kit 1 1").replace("5 6 6 5", "9 9 9 9")
  put("thin.ice", original)
  put("other", original.replace(from, to))
  heading = answer("load thin.ice; restart; load other")[0]
  expect heading.starts_with(if is_same { "Bridge 10 of 10:" } else { "Bridge 11 of 11:" })
  expect answer("load thin.ice; save other")[0].starts_with("Saved") == is_same
}

test "a title is shown as written, but for control characters, and a story may be left out" {
  put("odd", "title Één\t\u{1b}[2J\nguide Ada 1 1\nice 1")
  expect answer("load odd")[..3] == ["Bridge 10 of 10: Één\t\u{fffd}[2J", "", " west    a   east"]
  expect answer("load odd; bridges").last() == "> 10. Één\t\u{fffd}[2J"
}

test "a refused load says why, and changes nothing" {
  put("bad", "\nice 0")
  put("bare", "title T")
  put("most", "\n".repeat(65_536))
  put("huge", "\n".repeat(65_537))
  put("folder/short", "title T\nguide Ada 2 1\nice 6 1 6\ncross ada a1")
  put("cheat", "{thin_channel}cross mo a1")
  (file, reason) = each(
    ("gone", ": there's no such file."),
    ("folder", ": it's a folder."),
    ("huge", ": it's larger than 64 KB."),
    ("most", ": it has no title."),
    ("bad", ", line 2: a square is 1 to 9 or ~, and \"0\" isn't."),
    ("bare", ": it has no guide."),
    ("cheat", ", line 9: Mo is already across. Only Ada can go back."),
    (
      "folder/short",
      ": the party can't get across.\nBottleneck at b1! It won't bear Ada, and there's no way round.",
    ),
  )

  var session = new_session()
  expect respond(edit session, "load {file}").lines.join("\n") == "Can't load {file}{reason}"
  expect session == new_session()
}

test "a save has the crossings that weren't undone, and loads as it was" {
  expect answer("{first_bridge}; undo; save My Game, 1")
    == ["Saved First Ice to My Game, 1, with 1 crossing."]
  later = each("look", "undo", "hint", "ada a2 b2 c2 d2")
  expect answer("load My Game, 1; {later}") == answer("{bruno_first}; {later}")
}

test "a save replaces a file with the same starting ice and party" {
  put("thin.ice", thin_channel)
  (from, to) = each(("Thin", "Other"), ("Pip", "PIP"), ("mo a2", "nobody"), ("\n", "\r\n\r\n"))
  put("old", thin_channel.replace(from, to))
  expect answer("load thin.ice; save old") == ["Saved Thin Channel to old, with 1 crossing."]
  expect Fs.files["old"] == thin_channel.bytes
}

test "a save is refused just when it would cut crossings off the end of its file" {
  var refused = 0, replaced = 0
  for seed in 0..300 {
    var rng = random.new(u64(seed))
    var game = Game(rng.choice(bridges) else panic("there are nine"))
    wander(edit game, edit rng)
    plain = bridge_file.write(game) + if rng.chance(0.2) { "cross nobody z9\n" } else { "" }
    respelled = plain.lines().map(line => if line.strip_prefix("cross ") is some(crossing) {
      "cross {crossing.replace(" ", ", ")}"
    } else {
      Text(line)
    })

    had = if rng.chance(0.5) { plain } else { respelled.join("\r\n").upper_ascii() }
    put("mine", had)

    if not game.turns.is_empty() and rng.chance(0.7) { game.undo(rng.between(1, game.turns.size)) }
    if rng.chance(0.5) { wander(edit game, edit rng) }
    written = bridge_file.write(game)
    reply = save(game, "mine")
    if plain.starts_with(written) and plain != written {
      expect (seed, reply) == (seed, "Can't save mine: it holds this game, played further.")
      expect Fs.files["mine"] == had.bytes
      refused += 1
    } else {
      expect reply.starts_with("Saved") and Fs.files["mine"] == written.bytes
      replaced += 1
    }
  }

  expect min(refused, replaced) >= 80
}

test "a save leaves any other file as it was" {
  put("thin.ice", thin_channel)
  other = each(
    "",
    "Buy milk.\n",
    "{thin_channel}Buy milk.\n",
    "{thin_channel}{"\n".repeat(65_536)}",
    "{thin_channel}child Kit 1 1\n",
    thin_channel.replace("title Thin Channel", ""),
    thin_channel.replace("3 ~", "3 1"),
    thin_channel.replace("Pip", "Kit"),
    thin_channel.replace("Pip 1 1", "Pip 1 2"),
    thin_channel.replace("Ada 2", "Ada 1"),
    thin_channel.replace("child", "walker"),
    thin_channel.replace(" stove", ""),
  )

  put("other", other)
  expect answer("load thin.ice; save other") == ["Can't save other: it holds something else."]
  expect Fs.files["other"] == other.bytes
}

test "a file that holds something else is said to, even where nothing can be written" {
  put("notes", "Buy milk.\n")
  Fs.failing_changes = [0]
  expect answer("save notes") == ["Can't save notes: it holds something else."]
}

test "a save that fails says why, and leaves the old file whole" {
  put("games/thin.ice", thin_channel)
  expect answer("save games") == ["Can't save games: it's a folder."]
  expect answer("save gone/x") == ["Can't save gone/x: there's no such folder."]

  Fs.free_bytes = 0
  expect answer("save games/thin.ice") == ["Can't save games/thin.ice: it holds something else."]
  expect answer("load games/thin.ice; undo; ada a2 b2 c2 d2; save games/thin.ice")
    == ["Can't save games/thin.ice: the disk is full."]
  expect Fs.files["games/thin.ice"] == thin_channel.bytes
}

test "a save leaves the old file or the new, wherever the disk fails or the power goes" {
  put("thin.ice", thin_channel)
  var session = new_session()
  _ = type_in(edit session, "load thin.ice; undo; ada a2 b2 c2 d2")
  if each(true, false) {
    Fs.failing_changes = [each(0..10)]
  } else {
    Disk.power_loss_after = each(0..10)
  }

  is_saved = respond(edit session, "save thin.ice").lines[0].starts_with("Saved")
  Disk.restart(each(0..5))
  expect Fs.files["thin.ice"] == bridge_file.write(session.game()).bytes
    or (not is_saved and Fs.files["thin.ice"] == thin_channel.bytes)
}
