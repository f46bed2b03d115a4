// Says why a command can't be obeyed.
import ./command { Command, Mistake }
import ./ice { Misstep }
import ./party { Holdup, Party }
import ./position { Move }
import ./session { Refusal, Session }

fn explain_misstep(party: Party, move: Move, misstep: Misstep) -> Text {
  who = party.name_of(move.crosser)
  load = party.load_of(move.crosser)
  from = party.start_of(move.crosser)
  stride = "with a stride of {load.stride}"
  match misstep {
    :no_route => "Name each square for {who} to step on, starting from the {from.name} bank."
    :starts_too_far(square) => "{who} can't reach {square} from the {from.name} bank {stride}."
    :too_far(a, b) => "{who} can't get from {a} to {b} {stride}."
    :too_thin(square, 0) => "{who} would step into open water at {square}."
    :too_thin(square, left) =>
      "{who} would break through at {square}: {left} of ice won't bear a weight of {load.weight}."
    :stops_short(square) =>
      "{who} can't reach the {from.opposite().name} bank from {square} {stride}."
  }
}

fn explain_holdup(party: Party, holdup: Holdup) -> Text {
  match holdup {
    :already_across(name) => "{name} is already across. Only {party.guide.name} can go back."
    :guide_is_across => "{party.guide.name} is across, and has to go back alone first."
  }
}

fn explain_refusal(session: Session, refusal: Refusal) -> Text {
  match refusal {
    :already_won => "Everyone is across already. Type next, or restart to try it again."
    :too_few_crossings(0) => "There's nothing to undo."
    :too_few_crossings(made) => "You've only made {made.with_noun("crossing")}."
    :no_such_bridge => "The bridges are numbered 1 to {session.games.size}."
    :all_crossed => "You've crossed every bridge."
  }
}

pub fn obey_or_explain(edit session: Session, order: Command) {
  session.obey(order) catch e {
    party = session.game().position.party
    message = match e {
      Refusal(refusal) => explain_refusal(session, refusal)
      Holdup(holdup) => explain_holdup(party, holdup)
      Misstep(misstep) => {
        :cross(move) = order else panic("only a crossing can misstep")
        explain_misstep(party, move, misstep)
      }
    }

    fail Mistake { message }
  }
}
