// The screens of a session: the open bridge with what the game finds there, and the list of
// bridges.
import ./finding { Finding }
import ./game { Game }
import ./ice { Square }
import ./judging { judge, judge_and_remember, remembers_any_warning }
import ./session { Session, has_only_learned }
import ./view { printable }

pub const cannot_tell = "I can't tell if they can still get across."
const how_to_undo = "Type undo to take a crossing back."

spec fn has_map(lines: [Text], game: Game, bracketed: [Square]) -> Bool {
  any at in 0..lines.size { view.begins_with_map(lines[at..], game, bracketed) }
}

// Says that the lines have the game's map, and tell the player of a doubt or a dead end.
pub spec fn shows(lines: [Text], game: Game, finding: Finding) -> Bool {
  opaque
  match finding {
    :way(_) => has_map(lines, game, [])
    :unknown => has_map(lines, game, []) and lines.has(cannot_tell)
    :dead_end(warning) => has_map(lines, game, warning.squares)
      and (every line in warning.lines() { lines.has(line) })
      and lines.has(how_to_undo)
  }
}

pub proof fn still_shows(above: [Text], lines: [Text], game: Game, finding: Finding) {
  about shows(above + lines, game, finding)

  require shows(lines, game, finding)

  claim shows(above + lines, game, finding)
}

// The open game's map and party, with any warning, doubt or victory.
pub fn scene(edit session: Session) -> List<Text> {
  claim has_only_learned(session, old session)
  claim session == old session or session.game().finding() is :dead_end(_)
  claim if judge(session.game()) returns finding {
    shows(result, session.game(), finding) and remembers_any_warning(session.game(), finding)
  }

  finding = judge_and_remember(edit session)
  game = session.game()
  weak = if finding is :dead_end(warning) { warning.squares } else { [] }
  var lines = [""] + view.map(game, weak) + [""] + view.roster(game.position.party)
  match finding {
    :way(_) => {}
    :unknown => lines += ["", cannot_tell]
    :dead_end(warning) => lines += [""] + warning.lines() + [how_to_undo]
  }

  if game.position.party.is_across() { lines += ["", victory(session)] }
  prove view.begins_with_map(lines[1..], game, weak)
  lines
}

fn victory(session: Session) -> Text {
  crossings = session.game().turns.size.with_noun("crossing")
  onward = if session.next_uncrossed() is none {
    "That was the last bridge, and the party is home."
  } else {
    "Type next for another bridge."
  }

  "Everyone is across, in {crossings}! {onward}"
}

// The scene, under its bridge's number, title and story.
pub fn arrival(edit session: Session) -> List<Text> {
  bridge = session.game().bridge
  title = printable(bridge.title)
  var heading: List<Text> = ["Bridge {session.current + 1} of {session.games.size}: {title}"]
  if bridge.story is some(story) { heading.push(printable(story)) }
  heading + scene(edit session)
}

fn progress(game: Game) -> Str {
  if game.position.party.is_across() { return " (crossed)" }
  if game.turns.is_empty() { "" } else { " (begun)" }
}

pub fn bridge_list(session: Session) -> List<Text> {
  List.filled_by(session.games.size, at => {
    pointer = if at == session.current { ">" } else { " " }
    game = session.games[at]
    "{pointer} {at + 1}. {printable(game.bridge.title)}{progress(game)}"
  })
}
