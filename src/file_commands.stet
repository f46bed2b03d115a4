// The commands `load` and `save`, and their answers.
import ./bridge_file { Flaw }
import ./game { Game, extends_crossings, is_same_play }
import ./ice { is_no_thicker }
import ./loading { Impassable }
import ./screen { arrival }
import ./session { Session, is_one_load_on }
import ./storage
import ./view { printable }

fn cannot(verb: Str, file: Str, flaw: Flaw) -> Text {
  line = if flaw.line_number is some(number) { ", line {number}" } else { "" }
  "Can't {verb} {printable(file)}{line}: {flaw.reason}"
}

pub fn read_game(file: Str) -> Game { loading.game_from(bridge_file.parse(storage.fetch(file))) }

pub fn load(edit session: Session, file: Str) -> List<Text> {
  claim if last read_game returned loaded {
    is_same_play(session.game(), loaded) and is_one_load_on(session, old session)
  } else {
    session == old session
  }

  claim every at, game in old session.games {
    is_no_thicker(session.games[at].position.ice, game.position.ice)
      and extends_crossings(session.games[at], game)
  }

  loaded = read_game(file) catch e {
    return match e {
      Flaw(flaw) => [cannot("load", file, flaw)]
      Impassable(stuck) => [cannot("load", file, Flaw { reason: "the party can't get across." })]
        + stuck.warning.lines()
    }
  }

  notice: List<Text> = match session.put(loaded) {
    :replaced | :added => []
    :played_differently(at) => [
      "Bridge {at + 1} has been played differently, so I left it as it is.",
    ]
  }

  notice + arrival(edit session)
}

pub fn save(game: Game, file: Str) -> Text {
  storage.store(file, game) catch e { return cannot("save", file, e) }
  crossings = game.turns.size.with_noun("crossing")
  "Saved {printable(game.bridge.title)} to {printable(file)}, with {crossings}."
}
