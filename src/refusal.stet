// Why a session won't do what a well-formed command asks, and the words for it.
import ./ice { Misstep }
import ./party { Crosser, Holdup, Party }

pub type Refusal =
  | already_won
  | holdup(Holdup)
  | misstep(Crosser, Misstep)
  | too_few_crossings(made: Size)
  | no_such_bridge(listed: Size)
  | all_crossed

pub fn Refusal.explain(self, party: Party) -> Text {
  match self {
    :already_won => "Everyone is across already. Type next, or restart to try it again."
    :holdup(holdup) => explain_holdup(party, holdup)
    :misstep(crosser, misstep) => explain_misstep(party, crosser, misstep)
    :too_few_crossings(0) => "There's nothing to undo."
    :too_few_crossings(made) => "You've only made {made.with_noun("crossing")}."
    :no_such_bridge(listed) => "The bridges are numbered 1 to {listed}."
    :all_crossed => "You've crossed every bridge."
  }
}

fn explain_misstep(party: Party, crosser: Crosser, misstep: Misstep) -> Text {
  who = party.name_of(crosser)
  load = party.load_of(crosser)
  from = party.start_of(crosser)
  stride = "with a stride of {load.stride}"
  match misstep {
    :no_route => "Name each square for {who} to step on, starting from the {from.name} bank."
    :starts_too_far(square) => "{who} can't reach {square} from the {from.name} bank {stride}."
    :too_far(a, b) => "{who} can't get from {a} to {b} {stride}."
    :too_thin(square, 0) => "{who} would step into open water at {square}."
    :too_thin(square, left) =>
      "{who} would break through at {square}: {left} of ice won't bear a weight of {load.weight}."
    :stops_short(square) =>
      "{who} can't reach the {from.opposite().name} bank from {square} {stride}."
  }
}

fn explain_holdup(party: Party, holdup: Holdup) -> Text {
  match holdup {
    :already_across(name) => "{name} is already across. Only {party.guide.name} can go back."
    :guide_is_across => "{party.guide.name} is across, and has to go back alone first."
  }
}
