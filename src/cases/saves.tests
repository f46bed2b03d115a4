// Whole runs that save a game, or are refused.
import server/scenarios { write_file }
import ../helpers { thin_channel }
import ./run { expect_run, on_new_machine, with_crossings }
import ./screens/first_ice
import ./screens/stove
import ./screens/thin

with scenarios

test "a game is saved only over its own bridge, and a later run loads it" {
  on_new_machine(() => {
    write_file("notes.txt", "Buy milk.\n")
    write_file("thin.ice", thin_channel)
    expect_run([
      ("save notes.txt", "Can't save notes.txt: it holds something else."),
      ("save thin.ice", "Can't save thin.ice: it holds something else."),
      ("save first.ice", "Saved First Ice to first.ice, with 0 crossings."),
      ("ada a1 b1 b2 c2 d2", "Ada crosses.\n\n{first_ice.bruno_stranded}"),
      ("save first.ice", "Saved First Ice to first.ice, with 1 crossing."),
    ])

    expect_run([
      ("load first.ice", "Bridge 1 of 9: {first_ice.heading}\n\n{first_ice.bruno_stranded}"),
      ("hint", "They can't all get across from here. Try: undo 1"),
      ("undo", "Took back 1 crossing.\n\n{first_ice.start}"),
      ("load thin.ice", "Bridge 10 of 10: {thin.heading}\n\n{thin.after_mo}"),
    ])
  })
}

test "a save leaves a file whole that holds this game, played further" {
  won = with_crossings(stove.file, [
    "Bruno A2, b2, b3, c3, d3, e3",
    "ada a1 b1 c1 d1 e1",
    "mo a2 b2 b3 c3 d3 e3",
  ])
  on_new_machine(() => {
    write_file("won", won)
    expect_run([
      ("bridge 3", "Bridge 3 of 9: {stove.heading}\n\n{stove.start}"),
      ("save won", "Can't save won: it holds this game, played further."),
      ("bruno a2 b2 b3 c3 d3 e3", "Bruno crosses.\n\n{stove.after_bruno}"),
      ("save won", "Can't save won: it holds this game, played further."),
      ("load won", "Bridge 3 of 9: {stove.heading}\n\n{stove.won}"),
      ("save won", "Saved The Stove to won, with 3 crossings."),
    ])
  })
}

test "a save replaces a game that was played differently" {
  on_new_machine(() => {
    expect_run([
      ("ada a1 b1 b2 c2 d2", "Ada crosses.\n\n{first_ice.bruno_stranded}"),
      ("save a.ice", "Saved First Ice to a.ice, with 1 crossing."),
      ("undo", "Took back 1 crossing.\n\n{first_ice.start}"),
      ("bruno a1 b1 b2 c2 d2", "Bruno crosses.\n\n{first_ice.after_bruno}"),
      ("save a.ice", "Saved First Ice to a.ice, with 1 crossing."),
      ("restart", "Took back 1 crossing.\n\n{first_ice.start}"),
      ("load a.ice", "Bridge 1 of 9: {first_ice.heading}\n\n{first_ice.after_bruno}"),
    ])
  })
}

test "a save is refused for a folder, and for further crossings, even illegal or undone ones" {
  odd = with_crossings(first_ice.file, ["nobody z9"])
  on_new_machine(() => {
    write_file("games/odd.ice", odd)
    expect_run([
      ("save games", "Can't save games: it's a folder."),
      ("save gone/a.ice", "Can't save gone/a.ice: there's no such folder."),
      ("save games/odd.ice", "Can't save games/odd.ice: it holds this game, played further."),
      ("bruno a1 b1 b2 c2 d2", "Bruno crosses.\n\n{first_ice.after_bruno}"),
      ("save a.ice", "Saved First Ice to a.ice, with 1 crossing."),
      ("undo", "Took back 1 crossing.\n\n{first_ice.start}"),
      ("save a.ice", "Can't save a.ice: it holds this game, played further."),
      ("save b.ice", "Saved First Ice to b.ice, with 0 crossings."),
      ("load a.ice", "Bridge 1 of 9: {first_ice.heading}\n\n{first_ice.after_bruno}"),
    ])
  })
}
