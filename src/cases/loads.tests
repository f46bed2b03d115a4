// Whole runs that load a file, or are refused.
import server/scenarios { write_file }
import ../helpers { thin_channel }
import ./run { expect_run, listing, on_new_machine, with_crossings }
import ./screens/first_ice
import ./screens/stove
import ./screens/thin
import ./screens/two_hops

with scenarios

test "a loaded bridge is played to the end, and listed" {
  on_new_machine(() => {
    write_file("thin.ice", thin_channel)
    expect_run([
      ("load thin.ice", "Bridge 10 of 10: {thin.heading}\n\n{thin.after_mo}"),
      ("ada with pip a2 b2 c2 d2", "Ada with Pip crosses.\n\n{thin.won}"),
      ("bridges", listing(["> 10. Thin Channel (crossed)"])),
      ("next", "Bridge 1 of 10: {first_ice.heading}\n\n{first_ice.start}"),
    ])
  })
}

test "a file's lines come in any order and any case" {
  on_new_machine(() => {
    write_file("My Bridge, v2.ice", two_hops.file)
    expect_run([
      ("LOAD  My Bridge, v2.ice ", "Bridge 10 of 10: Two Hops\n\n{two_hops.after_zed_then_mckay}"),
      ("undo", "Took back 1 crossing.\n\n{two_hops.after_zed}"),
    ])
  })
}

test "a bridge that can't be crossed, or isn't there, isn't added" {
  short = "title One Short\nguide Ada 2 1\nwalker Bruno 4 1\nice 6 3 6\ncross bruno a1 b1 c1\n"
  on_new_machine(() => {
    write_file("short.ice", short)
    expect_run([
      (
        "load short.ice",
        """
          Can't load short.ice: the party can't get across.
          Bottleneck at b1! It won't bear Bruno, and there's no way round.
          """,
      ),
      ("load gone.ice", "Can't load gone.ice: there's no such file."),
      ("bridges", listing(["> 1. First Ice"])),
    ])
  })
}

test "a file can't cheat" {
  cheat = "{thin_channel}\ncross ada with pip a1 b1 c1 c2 d2\n"
  reason = "Ada with Pip would break through at c1: 2 of ice won't bear a weight of 3."
  on_new_machine(() => {
    write_file("cheat.ice", cheat)
    expect_run([
      ("load cheat.ice", "Can't load cheat.ice, line 10: {reason}"),
      ("bridges", listing(["> 1. First Ice"])),
    ])
  })
}

test "a refused load leaves the bridge in its place as it was" {
  retitled = stove.file.replace("title The Stove", "title Mine")
  bad = with_crossings(retitled, ["bruno a2 b2 b3 c3 d3 e3", "mo a1 b1 c1 d1 e1"])
  reason = "Mo would break through at a1: 2 of ice won't bear a weight of 3."

  on_new_machine(() => {
    write_file("bad.ice", bad)
    expect_run([
      ("load bad.ice", "Can't load bad.ice, line 10: {reason}"),
      ("bridges", listing(["> 1. First Ice"])),
      ("bridge 3", "Bridge 3 of 9: {stove.heading}\n\n{stove.start}"),
    ])
  })
}

test "a malformed file is refused, by its line or by what it lacks" {
  on_new_machine(() => {
    write_file("rows.ice", "title T\nguide Ada 2 1\nice 5 5\n\nice 5 5 5\n")
    write_file("name.ice", "title T\nguide Hint 2 1\nice 0\n")
    write_file("stoves.ice", "title T\nguide Ada 2 1 stove\nwalker Mo 3 1 stove\nice 9\n")
    write_file("undo.ice", "title T\nguide Ada 2 1\nice 9\ncross undo\n")
    write_file("bare.ice", "title T\nice 9\n")
    write_file("games/a.ice", first_ice.file)
    expect_run([
      (
        "load rows.ice",
        "Can't load rows.ice, line 5: this row isn't the same length as the first.",
      ),
      (
        "load name.ice",
        `Can't load name.ice, line 2: "Hint" is one of the game's words, so it can't be a name.`,
      ),
      ("load stoves.ice", "Can't load stoves.ice, line 3: someone has the stove already."),
      ("load undo.ice", "Can't load undo.ice, line 4: a crossing begins with a name."),
      ("load bare.ice", "Can't load bare.ice: it has no guide."),
      ("load games", "Can't load games: it's a folder."),
      ("look", "Bridge 1 of 9: {first_ice.heading}\n\n{first_ice.start}"),
    ])
  })
}

test "a bridge that can't be crossed is refused with each kind of warning" {
  on_new_machine(() => {
    write_file(
      "three.ice",
      "title Three\nguide Ada 2 1\nchild Pip 1 1\nchild Kit 1 1\nchild Jo 1 1\nice 9 5 9\n",
    )
    write_file("two.ice", "title Two\nguide Ada 2 1\nchild Kit 2 1\nchild Jo 2 1\nice 9 6 9\n")
    write_file("gap.ice", "title Gap\nguide Ada 2 1\nice 9 ~ 9\nice 9 ~ 9\n")
    expect_run([
      (
        "load three.ice",
        """
          Can't load three.ice: the party can't get across.
          Bottleneck at b1! There's no way round it for Ada with Pip, Ada with Kit, Ada
          with Jo and Ada going back 2 times. They would wear away 5, and it can spare
          only 4 before it's too thin for them.
          """,
      ),
      (
        "load two.ice",
        """
          Can't load two.ice: the party can't get across.
          Bottleneck at b1! Whatever the order and the routes, the ice there gives out
          before everyone is past.
          """,
      ),
      (
        "load gap.ice",
        """
          Can't load gap.ice: the party can't get across.
          Bottleneck at b1 and b2! It won't bear Ada, and there's no way round.
          """,
      ),
    ])
  })
}
