// Turns a bridge file into a game, by the same judge and the same rules as typed play.
import ./bridge { Bridge }
import ./bridge_file { BridgeFile, Flaw }
import ./command { Mistake }
import ./game { Game }
import ./judging { judge_afresh }
import ./position { can_finish }
import ./session { Session }
import ./warning { Warning }

// The party can't get across, even from the start.
pub data Impassable { warning: Warning }

pub fn game_from(file: BridgeFile) -> Game {
  claim if succeeds {
    bridge = result.bridge
    bridge.title == file.title and bridge.story == file.story and bridge.start == file.start
  }

  claim if succeeds {
    can_finish(file.start) and result.turns.size == file.crossings.size
  }

  claim if fails Impassable(_) { not can_finish(file.start) }

  plan = match judge_afresh(file.start) {
    :way(plan) => plan
    :dead_end(warning) => fail Impassable { warning }
    :unknown => fail Flaw { reason: "it's too hard to judge." }
  }

  var replay = Session([Bridge(file.title, file.story, file.start, plan)])
  for crossing in file.crossings {
    cross(edit replay, crossing.text) catch e {
      fail Flaw { reason: e.message, line_number: crossing.line_number }
    }
  }

  replay.game()
}

fn cross(edit replay: Session, line: Str) {
  :cross(move) =
    command.parse(replay.game(), line) else panic("a file's crossing begins with a name")
  replay.cross(move) catch e {
    fail Mistake { message: e.explain(replay.game().position.party) }
  }
}
