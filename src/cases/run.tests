// Runs the whole program for the cases in this folder, and checks all that it prints, word for
// word. The screens that they expect are in screens/, with a file for each bridge.
import server/scenarios { CommandResult, run_command }
import ../main
import ./screens/first_ice

const opening = """
  WHAT THE ICE WILL BEAR
  Get everyone to the east bank. Nobody can step on ice thinner than their weight.
  Type a name and the squares to step on, as in: ada a1 b1 b2 ...
  Type help for the rules and the other commands.

  Bridge 1 of 9: {first_ice.heading}

  {first_ice.start}
  """

// Sets up a machine with an empty disk, for one or more runs.
pub fn on_new_machine(runs: fn()) { scenarios.run(main.main, autostart: false, runs) }

// Each exchange is a typed line and its whole answer. The `unanswered` input comes after them.
pub fn expect_run(exchanges: [(Str, Str)], unanswered: Str = "") {
  var input = "", stdout = "{opening}\n\n"
  for (line, answer) in exchanges {
    input.add("{line}\n")
    stdout.add("{answer}\n\n")
  }

  expect run_command("", input: input + unanswered) == CommandResult { exit_code: 0, stdout }
}

pub fn with_crossings(file: Str, crossings: [Str]) -> Text {
  file + crossings.map(crossing => "cross {crossing}\n").join("")
}

const nine_bridges = [
  "  1. First Ice",
  "  2. Stepping Stones",
  "  3. The Stove",
  "  4. Back for Pip",
  "  5. The Hourglass",
  "  6. Floes",
  "  7. A Warm Hand",
  "  8. Three Small Pairs of Boots",
  "  9. The Thaw",
]

// Returns the answer to `bridges`, given the lines that differ from those nine or come after them.
pub fn listing(changed: [Str]) -> Text {
  var lines = nine_bridges.map(line => Text(line))
  for line in changed {
    number = line[2..].cut('.').0.to_int() else panic("a line has its bridge's number")
    if number > lines.size { lines.push(line) } else { lines[number - 1] = line }
  }

  lines.join("\n")
}
