// What the program says in answer to each line.
import ./advice
import ./bridges { bridges }
import ./command { Command, asks_to_load, asks_to_quit, asks_to_undo }
import ./file_commands { load, read_game, save }
import ./finding { way_by }
import ./game { is_one_crossing_on, is_same_play, is_taken_back }
import ./game { extends_crossings, keeps_findings, keeps_to_plan }
import ./help
import ./ice { is_no_thicker }
import ./judging { judge, remembers_any_warning }
import ./position { Move, is_legal, leads_to }
import ./screen { arrival, bridge_list, cannot_tell, scene, shows }
import ./session { Session, has_only_learned, is_one_load_on }
import ./storage

pub fn new_session() -> Session { Session(bridges) }

pub fn greeting(edit session: Session) -> List<Text> { help.welcome + [""] + arrival(edit session) }

const undo_more = "You may have to undo more than that, or restart."

fn hint(edit session: Session) -> List<Text> {
  claim has_only_learned(session, old session)
  claim if advice.advise((old session).game()) returns :follow(plan) {
    session.game().finding() is :way(known) and known == plan
  } else {
    session == old session
  }

  claim if advice.advise((old session).game()) returns :take_back(_, stops_short) {
    if stops_short { result.size == 2 and result[1] == undo_more } else { result.size == 1 }
  }

  suggestion = advice.advise(session.game()) catch _ { return [cannot_tell] }
  match suggestion {
    :follow(plan) => {
      session.remember(way_by(plan))
      ["Try: {command.spell(session.game().position.party, plan[0].move)}"]
    }
    :take_back(count, stops_short) => {
      way_back = "They can't all get across from here. Try: undo {count}"
      if stops_short { [way_back, undo_more] } else { [way_back] }
    }
    :rest => ["Everyone is across already."]
  }
}

fn cross(edit session: Session, move: Move) -> List<Text> {
  session.cross(move)
  party = session.game().position.party
  is_return = move.crosser == :guide and party.guide.is_waiting()
  ["{party.name_of(move.crosser)} {if is_return { "goes back" } else { "crosses" }}."]
    + scene(edit session)
}

// Carries out a command and returns the answer, or else fails with a Refusal.
fn obey(edit session: Session, order: Command) -> List<Text> {
  claim if fails or order is :save(_) | :list | :help | :quit { session == old session }

  // Only an undo brings ice back, or costs a crossing.
  claim if order is not :undo(_) {
    every at, game in old session.games {
      is_no_thicker(session.games[at].position.ice, game.position.ice)
        and extends_crossings(session.games[at], game)
    }
  }

  // Looking at a bridge changes no game, but that a warning is remembered.
  claim if order is :open(_) | :next | :look {
    session.games == old session.games or session.game().finding() is :dead_end(_)
  }

  // A load that isn't refused shows the open bridge, and so do these commands.
  spec draws_map = order is :cross(_) | :undo(_) | :open(_) | :next | :look
  claim if succeeds and (draws_map or read_game returned _) {
    if judge(session.game()) returns finding {
      shows(result, session.game(), finding) and remembers_any_warning(session.game(), finding)
    }
  }

  match order {
    :cross(move) => cross(edit session, move)
    :undo(count) => {
      session.undo(count)
      ["Took back {count.with_noun("crossing")}."] + scene(edit session)
    }
    :open(number) => {
      session.open(number)
      arrival(edit session)
    }
    :next => {
      session.open_next()
      arrival(edit session)
    }
    :load(file) => load(edit session, file)
    :save(file) => [save(session.game(), file)]
    :look => arrival(edit session)
    :hint => hint(edit session)
    :list => bridge_list(session)
    :help => help.rules
    :quit => ["Safe travels."]
  }
}

pub data Reply { lines: List<Text>, is_last: Bool = false }

pub fn respond(edit session: Session, line: Str) -> Reply {
  // Only a load adds or replaces a bridge, and it leaves the others as they were. A refused one
  // changes nothing.
  claim if asks_to_load(line) {
    if last read_game returned loaded {
      is_same_play(session.game(), loaded) and is_one_load_on(session, old session)
    } else {
      session == old session
    }
  } else {
    session.games.size == old session.games.size
  }

  // No file is written but the one that a save names, and that gets the open game.
  claim never uses files except [files.read, storage.store]
  claim before storage.store(file, saved) {
    saved == (old session).game()
      and command.parse(saved, line) returns :save(named)
      and named == file
  }

  // Nothing is saved unasked, so a game that ended unasked would be lost.
  claim result.is_last == asks_to_quit(line)

  // No line but an undo or a restart leaves any ice thicker, or costs any bridge a crossing.
  claim if not asks_to_undo(line) {
    every at, game in old session.games {
      is_no_thicker(session.games[at].position.ice, game.position.ice)
        and extends_crossings(session.games[at], game)
    }
  }

  // No line changes a bridge's starting ice.
  claim every at, game in old session.games {
    session.games[at].bridge.start.ice == game.bridge.start.ice
  }

  // Any other line changes only the open bridge: by one legal crossing, or back to just how it
  // once was.
  spec was = (old session).game()
  claim every at in 0..old session.games.size {
    game = session.games[at]
    if not is_same_play(game, (old session.games)[at]) and not asks_to_load(line) {
      at == old session.current
        and if asks_to_undo(line) {
          is_taken_back(game, was)
        } else {
          is_one_crossing_on(game, was)
        }
    }
  }

  // Only a load starts afresh, and only on the bridge that it opens.
  claim every at, game in old session.games {
    (asks_to_load(line) and at == session.current) or keeps_findings(session.games[at], game)
  }

  // A crossing, an undo or a change of bridge that the rules allow is made, as it was read.
  claim if command.parse(was, line) returns :cross(move) {
    if is_legal(was.position, move) and not was.position.party.is_across() {
      leads_to(was.position, move, session.game().position)
        and keeps_to_plan(session.game(), was, move)
    }
  }

  claim if command.parse(was, line) returns :undo(count) {
    if 1 <= count <= was.turns.size { session.game().turns.size == was.turns.size - count }
  }

  claim if command.parse(was, line) returns :open(number) {
    if 1 <= number <= session.games.size { session.current == number - 1 }
  }

  // A hint changes nothing but that its plan is remembered.
  spec is_hint = command.parse(was, line) returns :hint
  claim if is_hint { has_only_learned(session, old session) }
  claim if is_hint and advice.advise(was) returns :follow(plan) {
    session.game().finding() is :way(known) and known == plan
  }

  // After a look or any other change, the reply shows the open bridge as it is, and any warning.
  claim if (session != old session and not is_hint) or command.parse(was, line) returns :look {
    if judge(session.game()) returns finding {
      shows(result.lines, session.game(), finding)
        and remembers_any_warning(session.game(), finding)
    }
  }

  order = command.parse(session.game(), line) catch e { return Reply { lines: [e.message] } }
  lines = obey(edit session, order) catch e { [e.explain(session.game().position.party)] }
  Reply { lines, is_last: order == :quit }
}
