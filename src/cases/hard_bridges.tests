// Whole runs on bridges where the search nearly gives up, or does.
import server/scenarios { write_file }
import ./run { expect_run, on_new_machine }
import ./screens/dead_end
import ./screens/haze
import ./screens/long_way
import ./screens/mist

with scenarios

test "a hint undoes one crossing, though the way across from there is hard to find" {
  on_new_machine(() => {
    write_file("long.ice", long_way.file)
    expect_run([
      ("load long.ice", "Bridge 10 of 10: Long Way\n\n{long_way.after_mistake}"),
      ("hint", "They can't all get across from here. Try: undo 1"),
      ("undo 1", "Took back 1 crossing.\n\n{long_way.before_mistake}"),
    ])
  })
}

test "a warning is kept where the next position is too hard to judge" {
  set_time_limit(120s)
  warning = """
    Bottleneck at e3 and f3! Whatever the order and the routes, the ice there gives
    out before everyone is past.
    Type undo to take a crossing back.
    """

  on_new_machine(() => {
    write_file("dead.ice", dead_end.file)
    expect_run([
      ("load dead.ice", "Bridge 10 of 10: Dead End\n\n{dead_end.loaded}\n\n{warning}"),
      ("ada b5 c5 e5 g5", "Ada crosses.\n\n{dead_end.after_ada}\n\n{warning}"),
      ("hint", "They can't all get across from here. Try: undo 2"),
      ("undo 2", "Took back 2 crossings.\n\n{dead_end.before_gus}"),
    ])
  })
}

test "the crossing that a hint suggested leaves no doubt" {
  set_time_limit(120s)
  on_new_machine(() => {
    write_file("long.ice", long_way.file)
    expect_run([
      ("load long.ice", "Bridge 10 of 10: Long Way\n\n{long_way.after_mistake}"),
      ("undo", "Took back 1 crossing.\n\n{long_way.before_mistake}"),
      ("hint", "Try: cy a4 b4 c4 d4 d5 e5 f5 f4 g4 h4 i4"),
      ("cy a4 b4 c4 d4 d5 e5 f5 f4 g4 h4 i4", "Cy crosses.\n\n{long_way.after_cy}"),
    ])
  })
}

test "a hint that stops short says so" {
  set_time_limit(120s)
  on_new_machine(() => {
    write_file("haze.ice", haze.file)
    expect_run([
      ("load haze.ice", "Bridge 10 of 10: Haze\n\n{haze.loaded}"),
      (
        "hint",
        """
          They can't all get across from here. Try: undo 17
          You may have to undo more than that, or restart.
          """,
      ),
    ])
  })
}

test "a small, plain bridge can be too hard to judge" {
  set_time_limit(120s)
  flat = """
    title Flat
    guide Ada 1 1 stove
    walker Bo 1 2
    walker Cy 4 1
    child Di 3 3
    child Ed 3 3
    child Flo 2 2
    ice 7 7 7 7 7 7 7
    ice 7 7 7 7 7 7 7

    """

  on_new_machine(() => {
    write_file("flat.ice", flat)
    expect_run([
      ("load flat.ice", "Can't load flat.ice: it's too hard to judge."),
      ("bridge 10", "The bridges are numbered 1 to 9."),
    ])
  })
}

test "play goes on from a position that can't be judged, and a hint goes back past it" {
  set_time_limit(120s)
  cannot_tell = "I can't tell if they can still get across."
  on_new_machine(() => {
    write_file("mist.ice", mist.file)
    expect_run([
      ("load mist.ice", "Bridge 10 of 10: Mist\n\n{mist.after_cy}\n\n{cannot_tell}"),
      ("hint", cannot_tell),
      ("bo a2 b2 c2 d2 e2 f2 g2 h2 i2 j2", "Bo crosses.\n\n{mist.ed_stranded}"),
      ("hint", "They can't all get across from here. Try: undo 2"),
      ("undo", "Took back 1 crossing.\n\n{mist.after_cy}\n\n{cannot_tell}"),
    ])
  })
}
