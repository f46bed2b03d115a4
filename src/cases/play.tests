// Whole runs on the built-in bridges, with no files.
import server/scenarios
import ./run { expect_run, on_new_machine }
import ./screens/back_for_pip
import ./screens/first_ice
import ./screens/help

with scenarios

test "a line that's refused says why, and leaves the ice as it was" {
  on_new_machine(() => {
    expect_run([
      ("bruno a2", "Bruno would break through at a2: 2 of ice won't bear a weight of 4."),
      ("ada a1 b1 c1 d1", "Ada would step into open water at d1."),
      ("ada", "Name each square for Ada to step on, starting from the west bank."),
      ("ada b1", "Ada can't reach b1 from the west bank with a stride of 1."),
      ("ada a1 b2", "Ada can't get from a1 to b2 with a stride of 1."),
      ("ada a1", "Ada can't reach the east bank from a1 with a stride of 1."),
      ("ada a1 e1", `"e1" isn't a square. This bridge runs from a1 to d2.`),
      ("zed a1", `"zed" isn't a command or one of this party. Try: help`),
      ("undo", "There's nothing to undo."),
      ("undo 0", "Say how many crossings to take back, as in: undo 2"),
      ("bridge two", "Give the bridge's number, as in: bridge 2"),
      ("load", "Say which file to load, as in: load thin.ice"),
      ("", "Bridge 1 of 9: {first_ice.heading}\n\n{first_ice.start}"),
    ])
  })
}

test "the guide goes back for the second child, and a won bridge takes no more crossings" {
  on_new_machine(() => {
    expect_run([
      ("bridge 4", "Bridge 4 of 9: {back_for_pip.heading}\n\n{back_for_pip.start}"),
      ("pip a2", "Pip is too young to cross alone. Begin with: ada with pip"),
      ("ada with kit a2 b2 c2 d2 d1 e1", "Ada with Kit crosses.\n\n{back_for_pip.after_kit}"),
      ("ada with pip a2", "Ada is across, and has to go back alone first."),
      ("undo 2", "You've only made 1 crossing."),
      ("hint", "Try: ada e1 d1 d2 d3 c3 b3 b2 b1 a1"),
      ("ada e1 d1 d2 d3 c3 b3 b2 b1 a1", "Ada goes back.\n\n{back_for_pip.after_return}"),
      ("hint", "Try: ada with pip a2 b2 c2 d2 e2"),
      ("ada with pip a2 b2 c2 d2 e2", "Ada with Pip crosses.\n\n{back_for_pip.won}"),
      ("hint", "Everyone is across already."),
      ("ada e2", "Everyone is across already. Type next, or restart to try it again."),
    ])
  })
}

test "help gives the rules, and nothing is answered after quit" {
  on_new_machine(() => {
    expect_run(
      [
        ("help", help.text),
        ("exit now", `That's more than "exit" takes. Try: help`),
        ("quit", "Safe travels."),
      ],
      unanswered: "look\n",
    )
  })
}
