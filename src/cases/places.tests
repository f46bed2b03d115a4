// Whole runs that show where in the list a loaded bridge goes.
import server/scenarios { write_file }
import ../helpers { thin_channel }
import ./run { expect_run, listing, on_new_machine, with_crossings }
import ./screens/back_for_pip
import ./screens/first_ice
import ./screens/stove
import ./screens/thin

with scenarios

test "a file that's loaded again adds no copy" {
  on_new_machine(() => {
    write_file("thin.ice", thin_channel)
    expect_run([
      ("load thin.ice", "Bridge 10 of 10: {thin.heading}\n\n{thin.after_mo}"),
      ("restart", "Took back 1 crossing.\n\n{thin.start}"),
      ("load thin.ice", "Bridge 10 of 10: {thin.heading}\n\n{thin.after_mo}"),
      ("bridges", listing(["> 10. Thin Channel (begun)"])),
      ("bridge 12", "The bridges are numbered 1 to 10."),
    ])
  })
}

test "a saved game of a built-in bridge loads into its place, and next goes on from there" {
  saved = with_crossings(stove.file, ["bruno a2 b2 b3 c3 d3 e3", "ada a1 b1 c1 d1 e1"])
  on_new_machine(() => {
    write_file("stove.ice", saved)
    expect_run([
      ("load stove.ice", "Bridge 3 of 9: {stove.heading}\n\n{stove.after_bruno_then_ada}"),
      ("mo a2 b2 b3 c3 d3 e3", "Mo crosses.\n\n{stove.won}"),
      ("bridges", listing(["> 3. The Stove (crossed)"])),
      ("next", "Bridge 4 of 9: {back_for_pip.heading}\n\n{back_for_pip.start}"),
    ])
  })
}

test "a load leaves the bridge that was open as it was" {
  on_new_machine(() => {
    expect_run([
      ("bridge 3", "Bridge 3 of 9: {stove.heading}\n\n{stove.start}"),
      ("bruno a2 b2 b3 c3 d3 e3", "Bruno crosses.\n\n{stove.after_bruno}"),
      ("save s.ice", "Saved The Stove to s.ice, with 1 crossing."),
      ("bridge 1", "Bridge 1 of 9: {first_ice.heading}\n\n{first_ice.start}"),
      ("ada a1 b1 b2 c2 d2", "Ada crosses.\n\n{first_ice.bruno_stranded}"),
      ("load s.ice", "Bridge 3 of 9: {stove.heading}\n\n{stove.after_bruno}"),
      ("bridges", listing(["  1. First Ice (begun)", "> 3. The Stove (begun)"])),
      ("undo", "Took back 1 crossing.\n\n{stove.start}"),
    ])
  })
}

test "a bridge takes the file's title, lack of a story, spelling of names and crossings" {
  narrows = """
    title Narrows
    guide ADA 2 1
    child pip 1 1
    walker Mo 3 1 stove
    ice 4 5 3 ~
    ice 5 6 6 5
    cross mo a2 b2 c2 d2
    cross ada with pip a2 b2 c2 d2

    """
  respelled = thin.won.replace("Ada", "ADA").replace("Pip", "pip")

  on_new_machine(() => {
    write_file("thin.ice", thin_channel)
    write_file("narrows.ice", narrows)
    expect_run([
      ("load thin.ice", "Bridge 10 of 10: {thin.heading}\n\n{thin.after_mo}"),
      ("load narrows.ice", "Bridge 10 of 10: Narrows\n\n{respelled}"),
      ("bridges", listing(["> 10. Narrows (crossed)"])),
    ])
  })
}

test "other ice, or walkers in another order, make another bridge, whatever its title" {
  thicker = stove.file.replace("ice 2 2 3 2 2", "ice 2 2 3 2 3")
  (bruno, mo) = ("walker Bruno 4 1\n", "walker Mo 3 1 stove\n")
  swapped = stove.file.replace(bruno + mo, mo + bruno)

  on_new_machine(() => {
    write_file("a.ice", thicker)
    write_file("b.ice", swapped)
    expect_run([
      ("load a.ice", "Bridge 10 of 10: {stove.heading}\n\n{stove.start_with_thicker_e1}"),
      ("load b.ice", "Bridge 11 of 11: {stove.heading}\n\n{stove.start_with_mo_first}"),
      ("bridges", listing(["  10. The Stove", "> 11. The Stove"])),
    ])
  })
}

test "an earlier save is added at the end, and its bridge keeps its crossing" {
  notice = "Bridge 1 has been played differently, so I left it as it is."
  on_new_machine(() => {
    expect_run([
      ("save a.ice", "Saved First Ice to a.ice, with 0 crossings."),
      ("ada a1 b1 b2 c2 d2", "Ada crosses.\n\n{first_ice.bruno_stranded}"),
      ("load a.ice", "{notice}\nBridge 10 of 10: {first_ice.heading}\n\n{first_ice.start}"),
      ("load a.ice", "Bridge 10 of 10: {first_ice.heading}\n\n{first_ice.start}"),
      ("bridges", listing(["  1. First Ice (begun)", "> 10. First Ice"])),
      ("bridge 1", "Bridge 1 of 10: {first_ice.heading}\n\n{first_ice.bruno_stranded}"),
      ("undo", "Took back 1 crossing.\n\n{first_ice.start}"),
    ])
  })
}

test "a load leaves an unsaved win alone, and takes the first place that it fits" {
  saved = with_crossings(stove.file, ["ada a1 b1 c1 d1 e1", "bruno a2 b2 b3 c3 d3 e3"])
  notice = "Bridge 3 has been played differently, so I left it as it is."
  on_new_machine(() => {
    write_file("s.ice", saved)
    expect_run([
      ("bridge 3", "Bridge 3 of 9: {stove.heading}\n\n{stove.start}"),
      ("bruno a2 b2 b3 c3 d3 e3", "Bruno crosses.\n\n{stove.after_bruno}"),
      ("ada a1 b1 c1 d1 e1", "Ada crosses.\n\n{stove.after_bruno_then_ada}"),
      ("mo a2 b2 b3 c3 d3 e3", "Mo crosses.\n\n{stove.won}"),
      ("bridge 1", "Bridge 1 of 9: {first_ice.heading}\n\n{first_ice.start}"),
      ("load s.ice", "{notice}\nBridge 10 of 10: {stove.heading}\n\n{stove.after_ada_then_bruno}"),
      ("bridges", listing(["  3. The Stove (crossed)", "> 10. The Stove (begun)"])),
      ("bridge 3", "Bridge 3 of 10: {stove.heading}\n\n{stove.won}"),
      ("restart", "Took back 3 crossings.\n\n{stove.start}"),
      ("load s.ice", "Bridge 3 of 10: {stove.heading}\n\n{stove.after_ada_then_bruno}"),
      ("bridges", listing(["> 3. The Stove (begun)", "  10. The Stove (begun)"])),
    ])
  })
}

test "a file goes on from the same crossings in any case, but not in another order" {
  onward = with_crossings(stove.file, ["BRUNO A2, b2, b3, c3, d3, e3", "ada a1 b1 c1 d1 e1"])
  swapped = with_crossings(stove.file, ["ada a1 b1 c1 d1 e1", "bruno a2 b2 b3 c3 d3 e3"])
  notice = "Bridge 3 has been played differently, so I left it as it is."

  on_new_machine(() => {
    write_file("on.ice", onward)
    write_file("swapped.ice", swapped)
    expect_run([
      ("bridge 3", "Bridge 3 of 9: {stove.heading}\n\n{stove.start}"),
      ("bruno a2 b2 b3 c3 d3 e3", "Bruno crosses.\n\n{stove.after_bruno}"),
      ("load on.ice", "Bridge 3 of 9: {stove.heading}\n\n{stove.after_bruno_then_ada}"),
      (
        "load swapped.ice",
        "{notice}\nBridge 10 of 10: {stove.heading}\n\n{stove.after_ada_then_bruno}",
      ),
    ])
  })
}
