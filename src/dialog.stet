// What the program says in answer to each line.
import ./advice
import ./bridge_file { Flaw }
import ./bridges { bridges }
import ./command { Command, Mistake, asks_to_load, asks_to_quit, asks_to_undo }
import ./finding { Finding }
import ./game { Game, is_one_crossing_on, is_same_play, is_taken_back }
import ./game { keeps_crossings, keeps_findings, keeps_to_plan }
import ./ice { Square, heavy_weight, is_no_thicker }
import ./judging { judge }
import ./loading { Impassable }
import ./position { can_finish, is_legal, leads_to }
import ./refusal { obey_or_explain }
import ./session { Session, has_only_learned, is_one_load_on }
import ./storage
import ./view { printable }

const help = """
  Get the whole party from the west bank to the east.

  - A number is the thickness of the ice, and ~ is open water.
  - Nobody can step on ice that's thinner than their weight.
  - Each step wears away 1, or 2 at a weight of {heavy_weight} or more.
  - A stride of 1 reaches the four squares next to you. A stride of 2 reaches
    two such moves away, so it can go diagonally or clear a gap, and so on.
    The banks are firm, and lie just past the first and last columns.
  - At each step, the stove melts 1 from the squares just above and below it.
  - A child crosses only with the guide, one at a time. Their weights add up,
    and they go at the shorter stride. Only the guide can go back.

  ada a1 b1 b2 ...        cross, stepping on these squares from bank to bank
  ada with pip a1 b1 ...  cross with a child
  ada e2 d2 c2 ...        go back, if Ada is across
  undo, undo 3, restart   take back one crossing, three, or all of them
  hint                    suggest a crossing, or say how far back to undo
  look                    show the ice again
  bridges                 list the bridges
  next, bridge 2          go to another, leaving this one as it is
  load FILE               open the bridge in a file, in place of the first one
                          with the same starting ice and party whose crossings
                          the file begins with, or else as a new one
  save FILE               write this bridge and its crossings to a new file,
                          or over one with the same starting ice and party,
                          unless it holds this game, played further
  help, quit

  A bridge file has these lines, in any order:

  title Thin Channel      up to 79 characters
  story Who goes first?   the same, and it may be left out
  guide Ada 2 1           a name, a weight (1 to 9) and a stride (1 to 3)
  walker Mo 3 1 stove     up to eight travelers in all, and one stove
  child Pip 1 1           names have 1 to 12 letters, and aren't commands
  ice 4 5 3 ~             1 to 6 equal rows of 1 to 10 squares,
  ice 5 6 6 5             as they were before any crossing
  cross mo a2 b2 c2 d2    each crossing so far, as you'd type it

  A file is at most 64 KB, and loads only if its party can get across from the
  start. A few bridges are too hard to judge in time, and those don't load. If
  a later position is too hard, I'll say that I can't tell, and you can play on.

  Once I've warned, I keep warning. Once a hint has suggested a crossing, the
  hints get everyone over. That lasts while the crossings that led there stand,
  but a load starts afresh. If a hint hasn't found how far to undo, it says so.
  """

pub fn new_session() -> Session { Session(bridges) }

pub fn greeting(edit session: Session) -> List<Text> {
  [
    "WHAT THE ICE WILL BEAR",
    "Get everyone to the east bank. Nobody can step on ice thinner than their weight.",
    "Type a name and the squares to step on, as in: ada a1 b1 b2 ...",
    "Type help for the rules and the other commands.",
    "",
  ] + arrival(edit session)
}

fn arrival(edit session: Session) -> List<Text> {
  bridge = session.game().bridge
  title = printable(bridge.title)
  var heading: List<Text> = ["Bridge {session.current + 1} of {session.games.size}: {title}"]
  if bridge.story is some(story) { heading.push(printable(story)) }
  heading + scene(edit session)
}

const cannot_tell = "I can't tell if they can still get across."
const how_to_undo = "Type undo to take a crossing back."

spec fn has_map(lines: [Text], game: Game, bracketed: [Square]) -> Bool {
  any at in 0..lines.size { view.begins_with_map(lines[at..], game, bracketed) }
}

// Says that the lines have the game's map, and tell the player of a doubt or a dead end.
spec fn shows(lines: [Text], game: Game, finding: Finding) -> Bool {
  opaque
  match finding {
    :way(_) => has_map(lines, game, [])
    :unknown => has_map(lines, game, []) and lines.has(cannot_tell)
    :dead_end(warning) => has_map(lines, game, warning.squares)
      and (every line in warning.lines() { lines.has(line) })
      and lines.has(how_to_undo)
  }
}

proof fn still_shows(above: [Text], lines: [Text], game: Game, finding: Finding) {
  about shows(above + lines, game, finding)

  require shows(lines, game, finding)

  claim shows(above + lines, game, finding)
}

spec fn remembers_any_warning(game: Game, finding: Finding) -> Bool {
  finding is not :dead_end(_) or game.finding() == finding
}

// Judges the open game, and remembers any warning. A way across that it finds isn't remembered,
// since the player hasn't been told of it until they ask for a hint.
fn judge_and_remember(edit session: Session) -> Finding {
  claim has_only_learned(session, old session) and remembers_any_warning(session.game(), result)
  claim result is :dead_end(_) or session == old session
  claim if judge(session.game()) returns finding { result == finding }

  finding = judge(session.game())
  if finding is :dead_end(_) { session.remember(finding) }
  finding
}

fn scene(edit session: Session) -> List<Text> {
  claim has_only_learned(session, old session)
  claim session == old session or session.game().finding() is :dead_end(_)
  claim if judge(session.game()) returns finding {
    shows(result, session.game(), finding) and remembers_any_warning(session.game(), finding)
  }

  finding = judge_and_remember(edit session)
  game = session.game()
  weak = if finding is :dead_end(warning) { warning.squares } else { [] }
  var lines = [""] + view.map(game, weak) + [""] + view.roster(game.position.party)
  match finding {
    :way(_) => {}
    :unknown => lines += ["", cannot_tell]
    :dead_end(warning) => lines += [""] + warning.lines() + [how_to_undo]
  }

  if game.position.party.is_across() { lines += ["", victory(session)] }
  prove view.begins_with_map(lines[1..], game, weak)
  lines
}

fn victory(session: Session) -> Text {
  crossings = session.game().turns.size.with_noun("crossing")
  onward = if session.next_uncrossed() is none {
    "That was the last bridge, and the party is home."
  } else {
    "Type next for another bridge."
  }

  "Everyone is across, in {crossings}! {onward}"
}

const undo_more = "You may have to undo more than that, or restart."

fn hint(edit session: Session) -> List<Text> {
  claim has_only_learned(session, old session)
  claim if advice.advise((old session).game()) returns :follow(plan) {
    session.game().finding() == :way(plan)
  } else {
    session == old session
  }

  claim if advice.advise((old session).game()) returns :take_back(_, stops_short) {
    if stops_short { result.size == 2 and result[1] == undo_more } else { result.size == 1 }
  }

  suggestion = advice.advise(session.game()) catch _ { return [cannot_tell] }
  match suggestion {
    :follow(plan) => {
      session.remember(:way(plan))
      ["Try: {command.spell(session.game().position.party, plan[0].move)}"]
    }
    :take_back(count, stops_short) => {
      way_back = "They can't all get across from here. Try: undo {count}"
      if stops_short { [way_back, undo_more] } else { [way_back] }
    }
    :rest => ["Everyone is across already."]
  }
}

// Undo fewer crossings than a hint says, and the game warns or says that it can't tell. Nor does a
// hint there suggest a crossing.
pub proof fn hint_passes_no_way_out(game: Game, earlier: Game) {
  require is_taken_back(earlier, game)
  claim if advice.advise(game) returns :take_back(count, _) {
    if game.turns.size - earlier.turns.size < count {
      (if judge(earlier) returns finding { finding is not :way(_) })
        and not (advice.advise(earlier) returns :follow(_))
    }
  }

  made = earlier.turns.size
  prove earlier.position_after(made) == game.position_after(made)
  prove if advice.advise(game) returns :take_back(count, _) {
    if game.turns.size - made < count { advice.may_pass(game, made) }
  }
}

fn progress(game: Game) -> Str {
  if game.position.party.is_across() { return " (crossed)" }
  if game.turns.is_empty() { "" } else { " (begun)" }
}

fn bridge_list(session: Session) -> List<Text> {
  List.filled_by(session.games.size, at => {
    pointer = if at == session.current { ">" } else { " " }
    game = session.games[at]
    "{pointer} {at + 1}. {printable(game.bridge.title)}{progress(game)}"
  })
}

fn cannot(verb: Str, file: Str, flaw: Flaw) -> Text {
  line = if flaw.line_number is some(number) { ", line {number}" } else { "" }
  "Can't {verb} {printable(file)}{line}: {flaw.reason}"
}

// What to print about a file that doesn't load.
data Rejection { lines: List<Text> }

fn load(file: Str) -> Game {
  loading.game_from(bridge_file.parse(storage.fetch(file))) catch e {
    lines: List<Text> = match e {
      Flaw(flaw) => [cannot("load", file, flaw)]
      Impassable(stuck) => [cannot("load", file, Flaw { reason: "the party can't get across." })]
        + stuck.warning.lines()
    }

    fail Rejection { lines }
  }
}

fn save(game: Game, file: Str) -> Text {
  storage.store(file, game) catch e { return cannot("save", file, e) }
  crossings = game.turns.size.with_noun("crossing")
  "Saved {printable(game.bridge.title)} to {printable(file)}, with {crossings}."
}

// Answers a command that the session has just obeyed.
fn report(edit session: Session, order: Command) -> List<Text> {
  claim has_only_learned(session, old session)
  claim if order == :hint and advice.advise((old session).game()) returns :follow(plan) {
    session.game().finding() == :way(plan)
  } else {
    session == old session or session.game().finding() is :dead_end(_)
  }

  claim match order {
    :hint => true
    :save(_) | :list | :help | :quit => session == old session
    else => if judge(session.game()) returns finding {
      shows(result, session.game(), finding) and remembers_any_warning(session.game(), finding)
    }
  }

  party = session.game().position.party
  match order {
    :cross(move) => {
      is_return = move.crosser == :guide and party.guide.is_waiting()
      ["{party.name_of(move.crosser)} {if is_return { "goes back" } else { "crosses" }}."]
        + scene(edit session)
    }
    :undo(count) => ["Took back {count.with_noun("crossing")}."] + scene(edit session)
    :open(_) | :load(_) | :next | :look => arrival(edit session)
    :save(file) => [save(session.game(), file)]
    :hint => hint(edit session)
    :list => bridge_list(session)
    :help => help.lines().map(line => Text(line))
    :quit => ["Safe travels."]
  }
}

pub data Reply { lines: List<Text>, is_last: Bool = false }

pub fn respond(edit session: Session, line: Str) -> Reply {
  // Only a load adds or replaces a bridge, and it leaves the others as they were. A refused one
  // changes nothing.
  claim if asks_to_load(line) {
    if last load returned loaded {
      is_same_play(session.game(), loaded) and is_one_load_on(session, old session)
    } else {
      session == old session
    }
  } else {
    session.games.size == old session.games.size
  }

  // No file is written but the one that a save names, and that gets the open game.
  claim never uses files except [files.read, storage.store]
  claim before storage.store(file, saved) {
    saved == (old session).game()
      and command.parse(saved, line) returns :save(named)
      and named == file
  }

  // Nothing is saved unasked, so a game that ended unasked would be lost.
  claim result.is_last == asks_to_quit(line)

  // No line but an undo or a restart leaves any ice thicker, or costs any bridge a crossing.
  claim if not asks_to_undo(line) {
    every at, game in old session.games {
      is_no_thicker(session.games[at].position.ice, game.position.ice)
        and keeps_crossings(session.games[at], game)
    }
  }

  // No line changes a bridge's starting ice.
  claim every at, game in old session.games {
    session.games[at].bridge.start.ice == game.bridge.start.ice
  }

  // Any other line changes only the open bridge: by one legal crossing, or back to just how it
  // once was.
  spec was = (old session).game()
  claim every at in 0..old session.games.size {
    game = session.games[at]
    if not is_same_play(game, (old session.games)[at]) and not asks_to_load(line) {
      at == old session.current
        and if asks_to_undo(line) {
          is_taken_back(game, was)
        } else {
          is_one_crossing_on(game, was)
        }
    }
  }

  // Only a load starts afresh, and only on the bridge that it opens.
  claim every at, game in old session.games {
    (asks_to_load(line) and at == session.current) or keeps_findings(session.games[at], game)
  }

  // A crossing, an undo or a change of bridge that the rules allow is made, as it was read.
  claim if command.parse(was, line) returns :cross(move) {
    if is_legal(was.position, move) and not was.position.party.is_across() {
      leads_to(was.position, move, session.game().position)
        and keeps_to_plan(session.game(), was, move)
    }
  }

  claim if command.parse(was, line) returns :undo(count) {
    if 1 <= count <= was.turns.size { session.game().turns.size == was.turns.size - count }
  }

  claim if command.parse(was, line) returns :open(number) {
    if 1 <= number <= session.games.size { session.current == number - 1 }
  }

  // A hint changes nothing but that its plan is remembered.
  spec is_hint = command.parse(was, line) returns :hint
  claim if is_hint { has_only_learned(session, old session) }
  claim if is_hint and advice.advise(was) returns :follow(plan) {
    session.game().finding() == :way(plan)
  }

  // After a look or any other change, the reply shows the open bridge as it is, and any warning.
  claim if (session != old session and not is_hint) or command.parse(was, line) returns :look {
    if judge(session.game()) returns finding {
      shows(result.lines, session.game(), finding)
        and remembers_any_warning(session.game(), finding)
    }
  }

  order = command.parse(session.game(), line) catch Mistake(e) {
    return Reply { lines: [e.message] }
  }

  var notice = List<Text>()
  if order is :load(file) {
    loaded = load(file) catch e { return Reply { lines: e.lines } }
    (twin, listed) = (session.find_start(loaded.bridge.start), session.games.size)
    session.put(loaded)
    if session.games.size > listed and twin is some(at) {
      notice.push("Bridge {at + 1} has been played differently, so I left it as it is.")
    }
  }

  obey_or_explain(edit session, order) catch e { return Reply { lines: [e.message] } }
  Reply { lines: notice + report(edit session, order), is_last: order == :quit }
}
